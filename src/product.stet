// Makes one parent product from items that belong together, and notes each compromise in it.
import unicode
import ./attributes { Attribute }
import ./limits { Limits }
import ./menus { Menu, Option, Renamed }
import ./sheet { Item }
import ./varying { Dropped, Varying }

// An item, with its value for each of the product's options.
pub data Variant { item: Item, values: List<Text> }

pub type Compromise =
  | dropped(Dropped)
  | combined(attributes: List<Text>)
  | blank(attribute: Text, items: Size)
  | respelled(attribute: Text, written: Text, shown: Text)
  | renamed(Renamed)
  | gaps(sold: Size, possible: i128)

pub type Product {
  pub readonly handle: Text,
  pub readonly title: Text,
  pub readonly options: List<Option>,
  pub readonly variants: List<Variant>,
  pub readonly compromises: List<Compromise>,
}
  // Each variant has a value for each option, and no two variants have the same values.
  claim every variant in @variants { variant.values.size == @options.size }
  claim @variants.all_distinct(variant => variant.values)

pub spec fn Product.items(self) -> [Item] { @variants.map(variant => variant.item) }

fn are_distinct(variants: [Variant]) -> Bool {
  claim result == variants.all_distinct(variant => variant.values)

  var seen = Set<List<Text>>()
  for variant in variants {
    if not seen.add(variant.values) { return false }
  }

  true
}

// Notes the cells that aren't shown as they were written.
fn spelling_changes(part: Varying, items: [Item]) -> List<Compromise> {
  labels = menus.labels_of(part, items)
  var changes = List<Compromise>(), seen = Set<Text>(), blanks = 0
  for at, item in items {
    written = unicode.trim(item.cells[part.attribute.column])
    shown = labels[part.values.classes[at]]
    if written.is_empty() {
      blanks += 1
    } else if written != shown and seen.add(written) {
      changes.push(:respelled(part.attribute.name, written, shown))
    }
  }

  if blanks > 0 { changes.push(:blank(part.attribute.name, blanks)) }
  changes
}

fn menu_compromises(arranged: [Menu], items: [Item]) -> List<Compromise> {
  var compromises = List<Compromise>()
  for menu in arranged {
    if menu.parts.size > 1 { compromises.push(:combined(menu.attribute_names())) }
    for part in menu.parts { compromises.append(spelling_changes(part, items)) }
  }

  possible = menus.combinations(arranged)
  if possible > items.size { compromises.push(:gaps(items.size, possible)) }
  compromises
}

// Panics if two of the items agree on every attribute.
pub fn build(
  handle: Str,
  title: Str,
  items: [Item],
  ranked: [Attribute],
  limits: Limits,
) -> Product {
  claim result.handle == handle
  claim result.items() == items
  claim result.options.size <= limits.max_options

  choice = varying.choose(items, ranked)
  arranged = menus.arrange(choice.kept, limits)
  var renamed = List<Renamed>()
  options = menus.options(arranged, items, edit renamed)
  variants = List.filled_by(items.size, at => Variant {
    item: items[at],
    values: List.filled_by(options.size, n => options[n].labels[arranged[n].values.classes[at]]),
  })

  if not are_distinct(variants) { panic("two variants have the same option values") }

  var compromises: List<Compromise> = choice.dropped.map(each => Compromise.dropped(each))
  compromises.append(menu_compromises(arranged, items))
  for each in renamed { compromises.push(:renamed(each)) }
  Product { handle, title, options, variants, compromises }
}
