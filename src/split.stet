// Splits a style whose items can't all be variants of one product.
import unicode
import ./attributes { Attribute, has_no_lookalikes, look_alike }
import ./limits { Limits, VariantLimit }
import ./menus
import ./order { Order }
import ./partition { Partition }
import ./placement { Placement }
import ./sheet { Item }
import ./spelling
import ./titles
import ./varying { Varying }

pub type Split =
  | lookalikes(items: List<Item>)
  | too_many(within: List<Text>, size: Size, attribute: Text, shares: List<Text>)

// Some of the values of the column that a style was split by, named as in "Red, Blue".
pub data Share { column: Size, name: Text }

// The items of one product. Its shares say which part of the style it has.
pub data Piece { items: List<Item>, shares: List<Share> }

// An attribute that varied before any split, but has just this value in a piece.
pub data Hidden { name: Text, value: Text }

pub fn Piece.name(self) -> Text { @shares.map(share => share.name).join("; ") }

// Returns which of the attributes that varied have one value here, in the columns' order. A blank
// isn't hidden, and nor is a value that the piece is named by.
pub fn Piece.hidden(self, varied: [Varying]) -> List<Hidden> {
  var found = List<Hidden>()
  for attribute in varied.map(each => each.attribute).sorted_by(each => each.column) {
    if @shares.any(share => share.column == attribute.column) { continue }
    value = unicode.trim(@items[0].value_in(attribute.column))
    key = spelling.key(value)
    if not value.is_empty()
        and @items.all(item => spelling.key(item.value_in(attribute.column)) == key) {
      found.push(Hidden { name: attribute.name, value })
    }
  }

  found
}

pub spec fn copies_in(pieces: [Piece], item: Item) -> Int {
  pieces.sum(piece => piece.items.count_of(item))
}

// Items that agree on every attribute are lookalikes. They go in different groups, and items with
// equal titles stay together where they can.
pub fn separate_lookalikes(
  items: [Item],
  title_column: Size?,
  ranked: [Attribute],
  edit splits: List<Split>,
) -> List<List<Item>> {
  proved require items.size > 0
  claim every item: Item {
    result.sum(group => group.count_of(item)) == items.count_of(item)
  }

  claim every group in result { group.size > 0 and has_no_lookalikes(group, ranked) }

  // Titles never part a style that has no lookalikes.
  claim if has_no_lookalikes(items, ranked) { result == [items] }

  looks = varying.combination(varying.find(items, ranked), items.size)
  if turns_in(looks).all(turn => turn == 1) { return [items] }

  for group in looks.groups(items) {
    if group.size > 1 { splits.push(:lookalikes(group)) }
  }

  products = products_for(looks, titles.equal_titles(items, title_column, ranked))
  prove every i in 0..items.size {
    every j in 0..i {
      not products.alike(i, j) or not look_alike(items[i], items[j], ranked)
    }
  }

  products.groups(items)
}

// True if two of the items whose titles are equal to this one's are lookalikes.
spec fn has_own_lookalikes(at: Int, looks: Partition, by_title: Partition) -> Bool {
  any i in 0..looks.classes.size {
    any j in 0..i {
      by_title.alike(i, at) and by_title.alike(j, at) and looks.alike(i, j)
    }
  }
}

// Items with equal titles form a set, but the second of each of their lookalikes form another, and
// so on. Each set goes in the first product that has no lookalike of any of its items.
fn products_for(looks: Partition, by_title: Partition) -> Partition {
  require by_title.classes.size == looks.classes.size
  claim result.classes.size == looks.classes.size
  claim every i in 0..looks.classes.size {
    every j in 0..i { not result.alike(i, j) or not looks.alike(i, j) }
  }

  // Items with equal titles share a product, unless that title has lookalikes of its own.
  claim every i in 0..looks.classes.size {
    every j in 0..looks.classes.size {
      result.alike(i, j) or not by_title.alike(i, j) or has_own_lookalikes(i, looks, by_title)
    }
  }

  turns = turns_in(looks.along_with(by_title))
  sets = Partition.by(turns.size, at => (by_title.classes[at], turns[at]))
  var placement = Placement(), product_of_set = List<Size>()
  for set, set_looks in sets.groups(looks.classes) {
    invariant product_of_set.size == set
    invariant every i, own in sets.classes {
      own >= set or placement.has(product_of_set[own], looks.classes[i])
    }

    invariant every i, a in sets.classes {
      every j, b in sets.classes {
        not (a < b < set) or product_of_set[a] != product_of_set[b] or not looks.alike(i, j)
      }
    }

    prove every i, own in sets.classes { own != set or set_looks.has(looks.classes[i]) }
    product_of_set.push(placement.add(set_looks))
  }

  Partition.by(turns.size, at => product_of_set[sets.classes[at]])
}

// Numbers the items of each class, from 1.
fn turns_in(looks: Partition) -> List<Int> {
  claim result.size == looks.classes.size
  claim every i in 0..result.size {
    every j in 0..i { result[j] < result[i] or not looks.alike(i, j) }
  }

  claim every i, turn in result {
    turn == 1 or any j in 0..i { looks.alike(i, j) }
  }

  var seen = List.filled(looks.count, 0), turns = List<Int>()
  for class in looks.classes {
    invariant every i, turn in turns { turn <= seen[looks.classes[i]] }
    invariant every other, count in seen { count == 0 or looks.classes[..turns.size].has(other) }

    seen[class] += 1
    turns.push(seen[class])
  }

  turns
}

// A way to divide items by one attribute. Each share has a run of its values, which are in order.
data Division {
  by: Varying,
  values: List<Size>,
  share_of_value: List<Size>,
  share_sizes: List<Int>,
}

// Fills each share with as many values as fit. A value with too many items gets a share to itself.
fn divide(by: Varying, places: [Size], max_variants: VariantLimit) -> Division {
  values = List<Size>.filled_by(places.size, value => value).sorted_by(value => places[value])
  var value_sizes = List.filled(by.values.count, 0)
  for value in by.values.classes { value_sizes[value] += 1 }

  var share_of_value = List<Size>.filled(values.size, 0), share_sizes = List<Int>()
  for value in values {
    size = value_sizes[value]
    if not (share_sizes.last() is some(filled) and size <= max_variants - filled) {
      share_sizes.push(0)
    }

    share_sizes[share_sizes.size - 1] += size
    share_of_value[value] = share_sizes.size - 1
  }

  Division { by, values, share_of_value, share_sizes }
}

// Lower is better: the fewest products that this could lead to, and then whether it needs more
// splits.
fn Division.cost(self, max_variants: VariantLimit) -> (Int, Bool) {
  fewest_products = @share_sizes.sum(size => size.ceil_div(max_variants))
  (fewest_products, fewest_products > @share_sizes.size)
}

// The values needn't be sorted, so they can't be given as a range.
fn share_name(values: [Text]) -> Text {
  if values.size <= 3 { return values.join(", ") }
  "{values[0]}, {values[1]} and {values.size - 2} more"
}

fn Division.share_names(self, items: [Item]) -> List<Text> {
  labels = menus.labels_of(@by, items)
  Partition
    .by(labels.size, at => @share_of_value[@values[at]])
    .groups(@values.map(value => labels[value]))
    .map(run => share_name(run))
}

// Returns the items of each share.
fn Division.groups(self, items: [Item], ranked: ProofOnly<List<Attribute>>) -> List<List<Item>> {
  claim if has_no_lookalikes(items, ranked) {
    every group in result { group.size > 0 and has_no_lookalikes(group, ranked) }
  }

  claim every item: Item {
    result.sum(group => group.count_of(item)) == items.count_of(item)
  }

  shares = @by.values.classes.map(value => @share_of_value[value])
  by_share = Partition.by(items.size, at => shares[at])
  firsts = by_share.first_members()
  groups = by_share.groups(items)
  prove if has_no_lookalikes(items, ranked) {
    every group in groups { has_no_lookalikes(group, ranked) }
  }

  List
    .filled_by(groups.size, at => (shares[firsts[at]], groups[at]))
    .sorted_by(((share, _)) => share)
    .map(((_, group)) => group)
}

// Splits items into pieces that are small enough.
pub fn fit(
  items: [Item],
  ranked: [Attribute],
  limits: Limits,
  edit order: Order,
  shares: [Share],
  edit splits: List<Split>,
) -> List<Piece> {
  proved require items.size > 0 and has_no_lookalikes(items, ranked)
  claim every piece in result { piece.items.size <= limits.max_variants }
  claim every piece in result {
    piece.items.size > 0 and has_no_lookalikes(piece.items, ranked)
  }

  claim every item: Item { copies_in(result, item) == items.count_of(item) }

  claim order.is_sorted == old order.is_sorted

  // What fits isn't split.
  claim if items.size <= limits.max_variants { result.size == 1 }

  if items.size <= limits.max_variants { return [Piece { items, shares }] }

  divisions = varying.choose(items, ranked).kept
    .map(by => divide(by, order.places(by, items), limits.max_variants))

  // There's always something to split by, since the first two items aren't lookalikes.
  prove not look_alike(items[1], items[0], ranked) and divisions.size > 0
  best = divisions.min_by(division => division.cost(limits.max_variants)) else never
  names = best.share_names(items)
  within = shares.map(share => share.name)
  splits.push(:too_many(within, items.size, best.by.attribute.name, names))

  // A share that's still too large has just one value of that attribute, so the recursion goes no
  // deeper than the number of attributes.
  groups = best.groups(items, proof_only(ranked))
  var pieces = List<Piece>()
  for at, group in groups {
    invariant every item: Item {
      copies_in(pieces, item) == groups[..at].sum(done => done.count_of(item))
    }

    prove has_no_lookalikes(group, ranked)
    share = Share { column: best.by.attribute.column, name: names[at] }
    pieces.append(fit(group, ranked, limits, edit order, shares + [share], edit splits))
  }

  pieces
}
