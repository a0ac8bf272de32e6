// Splits a style that has too many items for one product.
import unicode
import ./attributes { Attribute, has_no_lookalikes, look_alike }
import ./limits { Limits, VariantLimit }
import ./order { Order }
import ./partition { Partition }
import ./sheet { Item }
import ./spelling
import ./varying { Varying }
import ./wording

// How some items were split by an attribute. `within` names the part that they were, if they had
// been split before.
pub data Split { within: List<Text>, size: Size, attribute: Text, shares: List<Text> }

// Some of the values of the column that a style was split by, named as in "Red, Blue".
pub data Share { column: Size, name: Text }

// The items of one product. Its shares say which values it was split off by, so a style that fits
// is one part with none.
pub data Part { items: List<Item>, shares: List<Share> = [], hidden: List<Hidden> = [] }

// An attribute that varied before any split, but has just this value in a part.
pub data Hidden { name: Text, value: Text }

pub fn Part.name(self) -> Text { @shares.map(share => share.name).join("; ") }

pub spec fn copies_in(parts: [Part], item: Item) -> Int {
  parts.sum(part => part.items.count_of(item))
}

// A way to divide items by one attribute. Each share has a run of its values, which are in order.
data Division {
  by: Varying,
  values: List<Size>,
  share_of_value: List<Size>,
  share_sizes: List<Int>,
}

// Fills each share with as many values as fit. A value with too many items gets a share to itself.
fn divide(by: Varying, places: [Size], max_variants: VariantLimit) -> Division {
  values = List<Size>.filled_by(places.size, value => value).sorted_by(value => places[value])
  var value_sizes = List.filled(by.values.count, 0)
  for value in by.values.classes { value_sizes[value] += 1 }

  var share_of_value = List<Size>.filled(values.size, 0), share_sizes = List<Int>()
  for value in values {
    size = value_sizes[value]
    if not (share_sizes.last() is some(filled) and size <= max_variants - filled) {
      share_sizes.push(0)
    }

    share_sizes[share_sizes.size - 1] += size
    share_of_value[value] = share_sizes.size - 1
  }

  Division { by, values, share_of_value, share_sizes }
}

// Lower is better: the fewest products that this could lead to, and then whether it needs more
// splits.
fn Division.cost(self, max_variants: VariantLimit) -> (Int, Bool) {
  fewest_products = @share_sizes.sum(size => size.ceil_div(max_variants))
  (fewest_products, fewest_products > @share_sizes.size)
}

// The values needn't be sorted, so they can't be given as a range.
fn share_name(values: [Text]) -> Text {
  if values.size <= 3 { return values.join(", ") }
  "{values[0]}, {values[1]} and {values.size - 2} more"
}

fn Division.share_names(self, items: [Item]) -> List<Text> {
  labels = wording.labels_of(@by, items)
  Partition
    .by(labels.size, at => @share_of_value[@values[at]])
    .groups(@values.map(value => labels[value]))
    .map(run => share_name(run))
}

// Returns the items of each share.
fn Division.groups(self, items: [Item], ranked: ProofOnly<List<Attribute>>) -> List<List<Item>> {
  claim if has_no_lookalikes(items, ranked) {
    every group in result { group.size > 0 and has_no_lookalikes(group, ranked) }
  }

  claim every item: Item {
    result.sum(group => group.count_of(item)) == items.count_of(item)
  }

  shares = @by.values.classes.map(value => @share_of_value[value])
  by_share = Partition.by(items.size, at => shares[at])
  firsts = by_share.first_members()
  groups = by_share.groups(items)
  prove if has_no_lookalikes(items, ranked) {
    every group in groups { has_no_lookalikes(group, ranked) }
  }

  List
    .filled_by(groups.size, at => (shares[firsts[at]], groups[at]))
    .sorted_by(((share, _)) => share)
    .map(((_, group)) => group)
}

// Splits items into parts that are small enough. `shares` are those that they already have.
fn split_further(
  items: [Item],
  ranked: [Attribute],
  limits: Limits,
  edit order: Order,
  shares: [Share],
  edit splits: List<Split>,
) -> List<Part> {
  proved require items.size > 0 and has_no_lookalikes(items, ranked)
  claim every part in result { part.items.size <= limits.max_variants }
  claim every part in result {
    part.items.size > 0 and has_no_lookalikes(part.items, ranked)
  }

  claim every item: Item { copies_in(result, item) == items.count_of(item) }

  claim order.is_sorted == old order.is_sorted

  if items.size <= limits.max_variants { return [Part { items, shares }] }

  divisions = varying.choose(items, ranked).kept
    .map(by => divide(by, order.places(by, items), limits.max_variants))

  // There's always something to split by, since the first two items aren't lookalikes.
  prove not look_alike(items[1], items[0], ranked) and divisions.size > 0
  best = divisions.min_by(division => division.cost(limits.max_variants)) else never
  names = best.share_names(items)
  within = shares.map(share => share.name)
  splits.push(Split { within, size: items.size, attribute: best.by.attribute.name, shares: names })

  // A share that's still too large has just one value of that attribute, so the recursion goes no
  // deeper than the number of attributes.
  groups = best.groups(items, proof_only(ranked))
  var parts = List<Part>()
  for at, group in groups {
    invariant every item: Item {
      copies_in(parts, item) == groups[..at].sum(done => done.count_of(item))
    }

    prove has_no_lookalikes(group, ranked)
    share = Share { column: best.by.attribute.column, name: names[at] }
    parts.append(split_further(group, ranked, limits, edit order, shares + [share], edit splits))
  }

  parts
}

// Returns which of the attributes that varied have one value in the part. A blank isn't hidden, and
// nor is a value that the part is named by.
fn hidden_in(part: Part, varied: [Attribute]) -> List<Hidden> {
  var found = List<Hidden>()
  for attribute in varied {
    if part.shares.any(share => share.column == attribute.column) { continue }
    value = unicode.trim(part.items[0].value_in(attribute.column))
    key = spelling.key(value)
    if not value.is_empty()
        and part.items.all(item => spelling.key(item.value_in(attribute.column)) == key) {
      found.push(Hidden { name: attribute.name, value })
    }
  }

  found
}

// Returns the parts that the items have to be in, each with what it hides in the columns' order.
pub fn fit(
  items: [Item],
  ranked: [Attribute],
  limits: Limits,
  edit order: Order,
  edit splits: List<Split>,
) -> List<Part> {
  proved require items.size > 0 and has_no_lookalikes(items, ranked)
  claim every part in result { part.items.size <= limits.max_variants }
  claim every part in result {
    part.items.size > 0 and has_no_lookalikes(part.items, ranked)
  }

  claim every item: Item { copies_in(result, item) == items.count_of(item) }
  claim order.is_sorted == old order.is_sorted

  // What fits isn't split.
  claim if items.size <= limits.max_variants { result.size == 1 }

  if items.size <= limits.max_variants { return [Part { items }] }

  var parts = split_further(items, ranked, limits, edit order, [], edit splits)
  varied = varying.find(items, ranked).map(each => each.attribute).sorted_by(each => each.column)
  for edit part in parts { part.hidden = hidden_in(part, varied) }
  parts
}
