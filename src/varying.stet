// Finds the attributes that tell a group of items apart, and drops those that follow from others.
import ./attributes { Attribute, are_values_in, look_alike }
import ./partition { Partition }
import ./sheet { Item }

// An attribute that has more than one value in the group.
pub data Varying { attribute: Attribute, values: Partition }

pub data Dropped { name: Text, follows_from: List<Text> }

// `kept` tells apart every two items that any attribute does, and wouldn't without one of them.
pub data Choice { kept: List<Varying>, dropped: List<Dropped> }

pub spec fn Varying.describes(self, items: [Item]) -> Bool {
  are_values_in(@values, items, @attribute.column)
}

// True if the items at i and j agree on all of these attributes.
pub spec fn all_alike(all: [Varying], i: Int, j: Int) -> Bool {
  every each in all { each.values.alike(i, j) }
}

// Returns how many of these attributes the items at i and j differ in.
pub spec fn differences(all: [Varying], i: Int, j: Int) -> Int {
  claim result >= 0 and (result == 0) == all_alike(all, i, j)

  all.count(each => not each.values.alike(i, j))
}

// True if two of the first `size` items differ in `one` of `all`, and in none of the rest or
// `more`.
pub spec fn is_needed(one: Varying, all: [Varying], more: [Varying], size: Int) -> Bool {
  any i in 0..size {
    any j in 0..size {
      not one.values.alike(i, j) and differences(all, i, j) == 1 and all_alike(more, i, j)
    }
  }
}

// True if items are alike in `together` just when they agree on all of these attributes.
pub spec fn combines(together: Partition, all: [Varying], size: Int) -> Bool {
  together.classes.size == size and every i in 0..size {
    every j in 0..size { together.alike(i, j) == all_alike(all, i, j) }
  }
}

// True if these attributes tell apart every two items that any of `ranked` does.
pub spec fn are_enough(all: [Varying], items: [Item], ranked: [Attribute]) -> Bool {
  every i, a in items {
    every j, b in items { look_alike(a, b, ranked) or not all_alike(all, i, j) }
  }
}

// True if knowing all of these attributes is enough to know an item's class in `target`.
spec fn settle(all: [Varying], target: Partition) -> Bool {
  every i in 0..target.classes.size {
    every j in 0..target.classes.size { target.alike(i, j) or not all_alike(all, i, j) }
  }
}

// Items are alike if they agree on all of these attributes.
pub fn combination(all: [Varying], size: Size) -> Partition {
  claim combines(result, all, size)

  var together = Partition.whole(size)
  for each in all { together = together.along_with(each.values) }
  together
}

// Drops each attribute that follows from a single other one. That one has to be of as good a tier,
// or size and color would both give way to a serial number.
fn without_echoes(all: [Varying]) -> List<Varying> {
  claim every each in result { all.has(each) }
  claim every each in all { settle(result, each.values) }

  var kept = copy all
  for at, candidate in reverse all {
    invariant at <= kept.size and kept[..at] == all[..at]
    invariant every each in kept { all.has(each) }
    invariant every each in all { settle(kept, each.values) }

    is_echo = kept.any(
      other => other.attribute.column != candidate.attribute.column
        and Int(other.attribute.rank.tier) <= Int(candidate.attribute.rank.tier)
        and candidate.values.follows_from(other.values)
    )
    if is_echo { _ = kept.remove(at) }
  }

  kept
}

// Drops attributes, starting with the last, for as long as `target` follows from those that remain.
fn needed_for(target: Partition, all: [Varying]) -> List<Varying> {
  claim every each in result { all.has(each) }
  claim if settle(all, target) { settle(result, target) }
  claim if settle(all, target) {
    every each in result { is_needed(each, result, [], target.classes.size) }
  }

  size = target.classes.size
  var before: List<Partition> = [Partition.whole(size)]  // before[n] combines the first n.
  for at, each in all {
    invariant before.size == at + 1
    invariant every n, together in before { combines(together, all[..n], size) }

    before.push(before[at].along_with(each.values))
  }

  var kept = List<Varying>(), after = Partition.whole(size)
  for at, each in reverse all {
    invariant every other in kept { all.has(other) }
    invariant combines(after, kept, size)
    invariant if settle(all, target) {
      every other in kept { is_needed(other, kept, all[..at], size) }
    }

    invariant if settle(all, target) {
      every i in 0..size {
        every j in 0..size {
          target.alike(i, j) or not all_alike(all[..at], i, j) or not after.alike(i, j)
        }
      }
    }

    if target.follows_from(before[at].along_with(after)) { continue }
    kept.push(each)
    after = after.along_with(each.values)
  }

  kept.reversed()
}

fn explain(dropped: Varying, kept: [Varying]) -> Dropped {
  follows_from: List<Text> = match kept.first_where(
    one => dropped.values.follows_from(one.values)
  ) {
    some(source) => [source.attribute.name]
    none => needed_for(dropped.values, kept).map(source => source.attribute.name)
  }

  Dropped { name: dropped.attribute.name, follows_from }
}

pub fn find(items: [Item], ranked: [Attribute]) -> List<Varying> {
  claim every each in result { each.describes(items) and ranked.has(each.attribute) }
  claim are_enough(result, items, ranked)

  var all = List<Varying>()
  for attribute in ranked {
    values = attributes.values_in(items, attribute.column)
    if values.count > 1 { all.push(Varying { attribute, values }) }
  }

  all
}

// `ranked` has the best options first, and so has the result.
pub fn choose(items: [Item], ranked: [Attribute]) -> Choice {
  claim every each in result.kept { each.describes(items) and ranked.has(each.attribute) }
  claim are_enough(result.kept, items, ranked)
  claim every each in result.kept { is_needed(each, result.kept, [], items.size) }

  all = find(items, ranked)
  candidates = without_echoes(all)
  kept = needed_for(combination(candidates, items.size), candidates)
  dropped = all
    .filter(each => not kept.any(other => other.attribute.column == each.attribute.column))
    .map(each => explain(each, kept))
  Choice { kept, dropped }
}
