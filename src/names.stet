// Hands out names that a storefront can tell apart, even if it ignores case and spacing.
import ./spelling

pub type Names { taken: Set<Text>, spoken_for: Set<Text>, last_numbers: Map<Text, Int> }

// A name that was handed out. It has a number if it isn't the one that was wanted.
pub data Given { name: Text, number: Int? = none }

// The names that are spoken for only go to someone who asks for them.
pub fn Names.new(spoken_for: [Text]) -> Names {
  claim every name in spoken_for { result.is_spoken_for(name) }

  keys = Set.of(spoken_for.map(name => spelling.key(name)))
  Names { taken: Set(), spoken_for: keys, last_numbers: Map() }
}

pub spec fn Names.is_spoken_for(self, name: Text) -> Bool { @spoken_for.has(spelling.key(name)) }

pub spec fn Names.is_taken(self, name: Text) -> Bool { @taken.has(spelling.key(name)) }

pub spec fn Names.has_taken_all_of(self, earlier: Names) -> Bool {
  every key in earlier.taken { @taken.has(key) }
}

// True if no two of the names are the same, even ignoring case and spacing.
pub spec fn all_differ(names: [Text]) -> Bool { names.all_distinct(name => spelling.key(name)) }

pub spec fn is_among(name: Text, all: [Text]) -> Bool {
  any other in all { spelling.key(other) == spelling.key(name) }
}

// Takes a name, so that it's never handed out.
pub fn Names.set_aside(edit self, name: Str) { @taken.add(spelling.key(name)) }

// Returns `wanted` if it's free, and otherwise the first free name that `numbered` makes from 2 on.
// Names that are given the same `series` share one run of numbers. With `gives_way`, it's
// numbered even if it's free, since someone else will want it.
pub fn Names.reserve(
  edit self,
  wanted: Str,
  numbered: fn(Int) -> Text,
  series: Str? = none,
  gives_way: Bool = false,
) -> Given {
  claim match result.number {
    some(number) => result.name == numbered(number) and not @is_spoken_for(result.name)
    none => result.name == wanted
  }

  claim @spoken_for == old @spoken_for

  // No name is handed out twice.
  claim not (old self).is_taken(result.name) and @is_taken(result.name)
  claim @has_taken_all_of(old self)

  if not gives_way and @taken.add(spelling.key(wanted)) { return Given { name: wanted } }

  edit number = @last_numbers.get_or_insert(spelling.key(series else wanted), 1)
  loop {
    number += 1
    name = numbered(number)
    key = spelling.key(name)
    if not @spoken_for.has(key) and @taken.add(key) { return Given { name, number } }
  }
}

test "a name that's taken gets the next free number" {
  var names = Names([])
  wanted: List<Text> = ["a", "a 3", "A", "a", "a 2"]
  expect wanted.map(name => names.reserve(name, n => "{name} {n}").name)
    == ["a", "a 3", "A 2", "a 4", "a 2 2"]
}

test "a number is skipped if that name is spoken for" {
  wanted: List<Text> = ["a", "a", "A 2"]
  var names = Names(wanted)
  expect wanted.map(name => names.reserve(name, n => "{name} {n}").name) == ["a", "a 3", "A 2"]
}
