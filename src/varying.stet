// Finds the attributes that tell a group of items apart, and drops those that follow from others.
import ./attributes { Attribute }
import ./partition { Partition }
import ./sheet { Item }

// An attribute that has more than one value in the group.
pub data Varying { attribute: Attribute, values: Partition }

pub data Dropped { name: Text, follows_from: List<Text> }

// `kept` tells apart every two items that any attribute does, and wouldn't without one of them.
pub data Choice { kept: List<Varying>, dropped: List<Dropped> }

// Items are alike if they agree on all of these attributes.
pub fn combination(all: [Varying], size: Size) -> Partition {
  var together = Partition.whole(size)
  for each in all { together = together.along_with(each.values) }
  together
}

// Drops each attribute that follows from a single other one. That one has to be of as good a tier,
// or size and color would both give way to a serial number.
fn without_echoes(all: [Varying]) -> List<Varying> {
  var kept = copy all
  for at, candidate in reverse all {
    is_echo = kept.any(
      other => other.attribute.column != candidate.attribute.column
        and Int(other.attribute.rank.tier) <= Int(candidate.attribute.rank.tier)
        and candidate.values.follows_from(other.values)
    )
    if is_echo { _ = kept.remove(at) }
  }

  kept
}

// Drops attributes, starting with the last, for as long as `target` follows from those that remain.
fn needed_for(target: Partition, all: [Varying]) -> List<Varying> {
  size = target.classes.size
  var before: List<Partition> = [Partition.whole(size)]  // before[n] combines the first n.
  for at, each in all { before.push(before[at].along_with(each.values)) }

  var kept = List<Varying>(), after = Partition.whole(size)
  for at, each in reverse all {
    if target.follows_from(before[at].along_with(after)) { continue }
    kept.push(each)
    after = after.along_with(each.values)
  }

  kept.reversed()
}

fn explain(dropped: Varying, kept: [Varying]) -> Dropped {
  follows_from: List<Text> = match kept.first_where(
    one => dropped.values.follows_from(one.values)
  ) {
    some(source) => [source.attribute.name]
    none => needed_for(dropped.values, kept).map(source => source.attribute.name)
  }

  Dropped { name: dropped.attribute.name, follows_from }
}

pub fn find(items: [Item], ranked: [Attribute]) -> List<Varying> {
  var all = List<Varying>()
  for attribute in ranked {
    values = attributes.values_in(items, attribute.column)
    if values.count > 1 { all.push(Varying { attribute, values }) }
  }

  all
}

// `ranked` has the best options first, and so has the result.
pub fn choose(items: [Item], ranked: [Attribute]) -> Choice {
  all = find(items, ranked)
  candidates = without_echoes(all)
  kept = needed_for(combination(candidates, items.size), candidates)
  dropped = all
    .filter(each => not kept.any(other => other.attribute.column == each.attribute.column))
    .map(each => explain(each, kept))
  Choice { kept, dropped }
}
