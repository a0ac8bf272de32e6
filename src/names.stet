// Hands out names that a storefront can tell apart, even if it ignores case and spacing.
import ./spelling

pub type Names { taken: Set<Text>, spoken_for: Set<Text>, last_numbers: Map<Text, Int> }

// The names that are spoken for only go to someone who asks for them.
pub fn Names.new(spoken_for: [Text]) -> Names {
  claim every name in spoken_for { result.is_spoken_for(name) }

  keys = Set.of(spoken_for.map(name => spelling.key(name)))
  Names { taken: Set(), spoken_for: keys, last_numbers: Map() }
}

pub spec fn Names.is_spoken_for(self, name: Text) -> Bool { @spoken_for.has(spelling.key(name)) }

pub spec fn Names.is_taken(self, name: Text) -> Bool { @taken.has(spelling.key(name)) }

// Returns the number that was last given in a series.
pub fn Names.last_number(self, series: Str) -> Int? { @last_numbers.get(spelling.key(series)) }

pub spec fn Names.has_taken_all_of(self, earlier: Names) -> Bool {
  every key in earlier.taken { @taken.has(key) }
}

// True if no two of the names are the same, even ignoring case and spacing.
pub spec fn all_differ(names: [Text]) -> Bool { names.all_distinct(name => spelling.key(name)) }

pub spec fn is_among(name: Text, all: [Text]) -> Bool {
  any other in all { spelling.key(other) == spelling.key(name) }
}

// Takes a name, so that it's never handed out.
pub fn Names.set_aside(edit self, name: Str) { @taken.add(spelling.key(name)) }

// Returns `wanted` if it's free, and otherwise the first free name that `numbered` makes from 2 on.
// Names that are given the same `series` share one run of numbers. With `gives_way`, it's
// numbered even if it's free, since someone else will want it.
pub fn Names.reserve(
  edit self,
  wanted: Str,
  numbered: fn(Int) -> Text,
  series: Str? = none,
  gives_way: Bool = false,
) -> Text {
  claim result == wanted
    or @last_number(series else wanted) is some(last) and result == numbered(last)
  claim result == wanted or not @is_spoken_for(result)
  claim @spoken_for == old @spoken_for

  // No name is handed out twice.
  claim not (old self).is_taken(result) and @is_taken(result)
  claim @has_taken_all_of(old self)

  var name: Text = wanted
  if gives_way or @taken.has(spelling.key(name)) {
    edit number = @last_numbers.get_or_insert(spelling.key(series else wanted), 1)
    loop {
      number += 1
      name = numbered(number)
      if not @taken.has(spelling.key(name)) and not @spoken_for.has(spelling.key(name)) { break }
    }
  }

  @taken.add(spelling.key(name))
  name
}

test "a name that's taken gets the next free number" {
  var names = Names([])
  wanted: List<Text> = ["a", "a 3", "A", "a", "a 2"]
  expect wanted.map(name => names.reserve(name, n => "{name} {n}"))
    == ["a", "a 3", "A 2", "a 4", "a 2 2"]
}

test "a number is skipped if that name is spoken for" {
  wanted: List<Text> = ["a", "a", "A 2"]
  var names = Names(wanted)
  expect wanted.map(name => names.reserve(name, n => "{name} {n}")) == ["a", "a 3", "A 2"]
}
