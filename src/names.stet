// Hands out names that a storefront can tell apart, even if it ignores case and spacing.
import ./spelling

// Of the requests for one name, it goes to the first that has the highest priority.
pub data Request { name: Text, priority: Int = 0 }

// A name that was handed out. It has a number if it isn't the one that was requested.
pub data Given { name: Text, number: Int? = none }

// Names go by their keys here.
pub type Names {
  taken: Set<Text>,
  spoken_for: Map<Text, Int>,  // The highest priority that each name will be requested with.
  last_numbers: Map<Text, Int>,
}

// The names that are expected to be requested are spoken for. So none of them is made by numbering
// another, or goes to a request with a lower priority, even one that comes first.
pub fn Names.new(expected: [Request]) -> Names {
  claim every request in expected { result.is_spoken_for(request.name) }
  claim every request in expected { result.is_kept_from(request.name, request.priority - 1) }

  var spoken_for = Map<Text, Int>()
  for at, request in expected {
    invariant every done in expected[..at] {
      spoken_for.get(spelling.key(done.name)) is some(highest) and highest >= done.priority
    }

    edit highest = spoken_for.get_or_insert(spelling.key(request.name), request.priority)
    highest = max(highest, request.priority)
  }

  Names { taken: Set(), spoken_for, last_numbers: Map() }
}

pub spec fn Names.is_spoken_for(self, name: Text) -> Bool { @spoken_for.has(spelling.key(name)) }

// True if the name is spoken for with a higher priority than this.
pub spec fn Names.is_kept_from(self, name: Text, priority: Int) -> Bool {
  @spoken_for.get(spelling.key(name)) is some(highest) and highest > priority
}

pub spec fn Names.is_taken(self, name: Text) -> Bool { @taken.has(spelling.key(name)) }

pub spec fn Names.has_taken_all_of(self, earlier: Names) -> Bool {
  every key in earlier.taken { @taken.has(key) }
}

// True if no two of the names are the same, even ignoring case and spacing.
pub spec fn all_differ(names: [Text]) -> Bool { names.all_distinct(name => spelling.key(name)) }

pub spec fn is_among(name: Text, all: [Text]) -> Bool {
  any other in all { spelling.key(other) == spelling.key(name) }
}

// Gives the requested name if it can, and otherwise the first free name that `numbered` makes from
// 2 on. Requests with the same `series` share one run of numbers.
pub fn Names.reserve(
  edit self,
  request: Request,
  numbered: fn(Int) -> Text,
  series: Str? = none,
) -> Given {
  claim match result.number {
    some(number) => result.name == numbered(number) and not @is_spoken_for(result.name)
    none => result.name == request.name
  }

  claim not @is_kept_from(result.name, request.priority)
  claim @spoken_for == old @spoken_for

  // No name is handed out twice.
  claim not (old self).is_taken(result.name) and @is_taken(result.name)
  claim spelling.key(result.name) returns _  // A caller's proof needs this to use `is_taken`.
  claim @has_taken_all_of(old self)

  wanted = spelling.key(request.name)
  is_outranked = @spoken_for.get(wanted) is some(highest) and highest > request.priority
  if not is_outranked and not @taken.has(wanted) {
    @taken.add(wanted)
    return Given { name: request.name }
  }

  edit number = @last_numbers.get_or_insert(spelling.key(series else request.name), 1)
  loop {
    number += 1
    name = numbered(number)
    key = spelling.key(name)
    if not @spoken_for.has(key) and not @taken.has(key) {
      @taken.add(key)
      return Given { name, number }
    }
  }
}
