// Makes one parent product from items that belong together, and notes each compromise in it.
part proofs/product

import unicode
import ./attributes { Attribute, has_no_lookalikes }
import ./labels { Renamed }
import ./lengths { Shortened }
import ./limits { Limits }
import ./menus { Menu }
import ./names
import ./order { Order }
import ./positions { positions_in, run_from_one }
import ./sheet { Item }
import ./split { Hidden }
import ./varying { Dropped, Varying }
import ./wording { Option }

// An item, with its value for each of the product's options. If the menus are sorted, it also has
// the position of each value in its menu, from 1.
pub data Variant { item: Item, values: List<Text>, positions: List<Size> = [] }

pub type Compromise =
  | hidden(Hidden)
  | dropped(Dropped)
  | combined(attributes: List<Text>)
  | blank(attribute: Text, items: Size)
  | respelled(attribute: Text, written: Text, shown: Text)
  | renamed(Renamed)
  | shortened(Shortened)
  | gaps(sold: Size, possible: i128)

pub type Product {
  pub readonly handle: Text,
  pub readonly title: Text,
  pub readonly options: List<Option>,
  pub readonly variants: List<Variant>,
  pub readonly compromises: List<Compromise>,
}
  // Each variant has a value for each option, and no two variants have the same values.
  claim every variant in @variants { variant.values.size == @options.size }
  claim @variants.all_distinct(variant => variant.values)
  // Nor do any differ only in case or spacing, since they all come from menus whose values don't.
  claim every option in @options { names.all_differ(option.labels) }
  claim every variant in @variants { is_offered(variant.values, @options) }
  // Every value in a menu is some variant's.
  claim are_all_used(@options, @variants)
  // Each of a variant's values describes its own item.
  claim are_described(@variants, @options)
  // No menu is settled by the others.
  claim every n in 0..@options.size { is_a_choice(n, @variants) }

// True if these are a label from each option.
spec fn is_offered(picks: [Text], options: [Option]) -> Bool {
  picks.size == options.size and every n, option in options { option.labels.has(picks[n]) }
}

spec fn are_all_used(options: [Option], variants: [Variant]) -> Bool {
  opaque
  every n, option in options {
    every label in option.labels {
      any variant in variants { variant.values.get(n) == label }
    }
  }
}

// True if whatever a shopper picks from the menus, it's a variant.
pub spec fn has_no_gaps(variants: [Variant], options: [Option]) -> Bool {
  opaque
  every picks: List<Text> {
    if is_offered(picks, options) {
      any variant in variants { variant.values == picks }
    }
  }
}

// True if two of the variants differ in their nth value, and in no other.
spec fn is_a_choice(n: Int, variants: [Variant]) -> Bool {
  opaque
  any a in variants {
    any b in variants {
      every m in 0..a.values.size { (a.values.get(m) != b.values.get(m)) == (m == n) }
    }
  }
}

spec fn are_described(variants: [Variant], options: [Option]) -> Bool {
  opaque
  every variant in variants {
    every n, option in options {
      variant.values.get(n) is some(value)
        and option.describes(value, variant.item, variants.map(each => each.item))
    }
  }
}

// True if each menu's positions run from 1 with no gaps, and there's one for each of its values.
pub spec fn are_positioned(variants: [Variant], options: [Option]) -> Bool {
  opaque
  every variant in variants { variant.positions.size == options.size }
    and every n, option in options {
      every a in variants {
        1 <= a.positions[n] <= option.labels.size and every b in variants {
          (a.positions[n] == b.positions[n]) == (a.values.get(n) == b.values.get(n))
        }
      }
        and every position in 1..=option.labels.size {
          any variant in variants { variant.positions[n] == position }
        }
    }
}

pub spec fn Product.items(self) -> [Item] { @variants.map(variant => variant.item) }

// Notes the cells that aren't shown as they were written.
fn spelling_changes(varied: Varying, items: [Item]) -> List<Compromise> {
  labels = wording.labels_of(varied, items)
  var changes = List<Compromise>(), seen = Set<Text>(), blanks = 0
  for at, item in items {
    written = unicode.trim(item.cells[varied.attribute.column])
    shown = labels[varied.values.classes[at]]
    if written.is_empty() {
      blanks += 1
    } else if written != shown and seen.add(written) {
      changes.push(:respelled(varied.attribute.name, written, shown))
    }
  }

  if blanks > 0 { changes.push(:blank(varied.attribute.name, blanks)) }
  changes
}

fn menu_compromises(arranged: [Menu], items: [Item]) -> List<Compromise> {
  var compromises = List<Compromise>()
  for menu in arranged {
    if menu.varied.size > 1 { compromises.push(:combined(menu.attribute_names())) }
    for each in menu.varied { compromises.append(spelling_changes(each, items)) }
  }

  possible = menus.combinations(arranged)
  if possible > items.size { compromises.push(:gaps(items.size, possible)) }
  compromises
}

// `positions` has those of each menu's values, or is empty if the menus aren't sorted.
fn variants_of(
  items: [Item],
  arranged: [Menu],
  options: [Option],
  positions: [List<Size>],
) -> List<Variant> {
  proved require options.size == arranged.size
  proved require every n, option in options { option.shows(arranged[n], items) }
  claim result.map(variant => variant.item) == items
  claim are_labeled(result, arranged, options)
  claim are_described(result, options)
  claim have_positions(result, arranged, positions)

  List.filled_by(items.size, at => Variant {
    item: items[at],
    values: List.filled_by(options.size, n => options[n].labels[arranged[n].values.classes[at]]),
    positions: List.filled_by(positions.size, n => positions[n][arranged[n].values.classes[at]]),
  })
}

// Sorts the variants by the first menu, then the second, and then the third.
fn Product.sort_variants(edit self) {
  claim @handle == old @handle and identical(@options, old @options)
  claim is_permutation(@items(), (old self).items())
  claim if has_no_gaps(old @variants, @options) { has_no_gaps(@variants, @options) }
  claim if are_positioned(old @variants, @options) { are_positioned(@variants, @options) }

  @variants.sort_by(variant => variant.positions[..])
  proof descriptions_ignore_order(old @variants, @variants, @options)
}

pub fn build(
  handle: Str,
  title: Str,
  items: [Item],
  hidden: [Hidden],
  ranked: [Attribute],
  limits: Limits,
  edit order: Order,
) -> Product {
  proved require items.size > 0 and has_no_lookalikes(items, ranked)
  claim if limits.no_gaps { has_no_gaps(result.variants, result.options) }
  claim result.handle == handle
  claim order.is_sorted == old order.is_sorted
  claim is_permutation(result.items(), items)
  claim if order.is_sorted {
    are_positioned(result.variants, result.options)
  } else {
    result.items() == items
  }

  claim result.options.size <= limits.max_options
  claim every option in result.options { option.keeps_to(limits.max_length) }
  claim every option in result.options { option.is_named_from(ranked) }

  choice = varying.choose(items, ranked)
  arranged = menus.arrange(choice.kept, limits)
  prove every menu in arranged { menu.describes(items) } by {
    prove menu.varied[0].describes(items)
  }

  var changes = wording.Changes {}
  options = wording.options(arranged, items, limits.max_length, edit changes)
  prove every option in options { option.is_named_from(ranked) }

  positions: List<List<Size>> = if order.is_sorted {
    positions_in(arranged, items, edit order)
  } else {
    []
  }

  variants = variants_of(items, arranged, options, positions)

  // Any two items differ in an attribute that was kept, so in its menu, and so in their labels.
  prove every i in 0..items.size {
    every j in 0..i { variants[i].values != variants[j].values }
  } by {
    some_menu_differs(arranged, items.size, i, j)
    picks_follow_classes(variants, arranged, options, i, j)
  }

  // Each menu has an attribute that alone tells two items apart.
  prove every n in 0..options.size { is_a_choice(n, variants) } by {
    needed_menu_is_a_choice(variants, arranged, options, choice.kept, n)
  }

  proof labels_are_used(variants, arranged, options)

  prove if order.is_sorted { are_positioned(variants, options) } by {
    positions_follow_labels(variants, arranged, options, positions)
  }

  // The menus were combined until there were as many items as combinations.
  prove if limits.no_gaps { has_no_gaps(variants, options) } by {
    enough_variants_leave_no_gaps(variants, options)
  }

  var compromises: List<Compromise> = hidden.map(each => Compromise.hidden(each))
  for each in choice.dropped { compromises.push(:dropped(each)) }
  compromises.append(menu_compromises(arranged, items))
  for each in changes.renamed { compromises.push(:renamed(each)) }
  for each in changes.shortened { compromises.push(:shortened(each)) }
  var product = Product { handle, title, options, variants, compromises }
  if order.is_sorted { product.sort_variants() }
  product
}
