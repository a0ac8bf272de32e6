// Hands out names that a storefront can tell apart, even if it ignores case and spacing.
import ./spelling

pub type Names { taken: Set<Text>, spoken_for: Set<Text>, last_numbers: Map<Text, Int> }

// The names that are spoken for only go to someone who asks for them.
pub fn Names.new(spoken_for: [Text]) -> Names {
  claim every name in spoken_for { result.is_spoken_for(name) }

  keys = Set.of(spoken_for.map(name => spelling.key(name)))
  Names { taken: Set(), spoken_for: keys, last_numbers: Map() }
}

pub spec fn Names.is_spoken_for(self, name: Text) -> Bool { @spoken_for.has(spelling.key(name)) }

pub spec fn Names.is_taken(self, name: Text) -> Bool { @taken.has(spelling.key(name)) }

// True if no two of the names are the same, even ignoring case and spacing.
pub spec fn all_differ(names: [Text]) -> Bool { names.all_distinct(name => spelling.key(name)) }

pub spec fn is_among(name: Text, all: [Text]) -> Bool {
  any other in all { spelling.key(other) == spelling.key(name) }
}

// Takes a name, so that it's never handed out.
pub fn Names.set_aside(edit self, name: Str) { @taken.add(spelling.key(name)) }

// Returns `wanted` if it's free, and otherwise the first free name that `numbered` makes from 2 on.
pub fn Names.reserve(edit self, wanted: Str, numbered: fn(Int) -> Text) -> Text {
  @reserve_in(wanted, wanted, numbered)
}

// Like `reserve`, but its numbers go on from the last that was tried in this series.
pub fn Names.reserve_in(edit self, series: Str, wanted: Str, numbered: fn(Int) -> Text) -> Text {
  claim result == wanted or any number: Int { result == numbered(number) }
  claim result == wanted or not @is_spoken_for(result)
  claim @spoken_for == old @spoken_for

  // No name is handed out twice.
  claim not (old self).is_taken(result) and @is_taken(result)
  claim every name: Text {
    if (old self).is_taken(name) { @is_taken(name) }
  }

  var name: Text = wanted
  spec var latest: Int? = none
  while @taken.has(spelling.key(name)) or (name != wanted and @spoken_for.has(spelling.key(name))) {
    invariant if latest is some(earlier) { name == numbered(earlier) } else { name == wanted }

    edit number = @last_numbers.get_or_insert(spelling.key(series), 1)
    number += 1
    name = numbered(number)
    spec latest = number
  }

  prove name == wanted or any number: Int { name == numbered(number) } by {
    prove if latest is some(last) { name == numbered(last) }
  }

  @taken.add(spelling.key(name))
  name
}

test "a name that's taken gets the next free number" {
  var names = Names([])
  wanted: List<Text> = ["a", "a 3", "A", "a", "a 2"]
  expect wanted.map(name => names.reserve(name, n => "{name} {n}"))
    == ["a", "a 3", "A 2", "a 4", "a 2 2"]
}

test "a number is skipped if that name is spoken for" {
  wanted: List<Text> = ["a", "a", "A 2"]
  var names = Names(wanted)
  expect wanted.map(name => names.reserve(name, n => "{name} {n}")) == ["a", "a 3", "A 2"]
}
