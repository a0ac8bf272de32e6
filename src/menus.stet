// Turns attributes into option menus, and combines them if there are too many.
part proofs/menus

import unicode
import ./attributes { Attribute, agree }
import ./labels { Label, Renamed, is_form_of, told_apart }
import ./lengths { Shortened }
import ./limits { LengthLimit, Limits, most_options }
import ./names
import ./order { Order }
import ./partition { Partition }
import ./sheet { Item }
import ./varying { Varying, combines, differences }

// Storefronts don't accept an empty option value.
pub const blank_label = "Not specified"

// One or more attributes, in the file's order, that the shopper picks at once.
pub type Menu { pub readonly varied: List<Varying>, pub readonly values: Partition }
  // Two items get the same pick just when they agree on all of the menu's attributes.
  claim @varied.size > 0 and combines(@values, @varied, @values.classes.size)
  claim every each in @varied { each.values.classes.size == @values.classes.size }

// A menu as the shopper sees it. It has a label for each class of the menu's values.
pub data Option {
  name: Text,
  labels: List<Text>,
  attributes: ProofOnly<List<Attribute>>,
  max_length: ProofOnly<LengthLimit?>,
}

// The names and labels that aren't shown as they were wanted.
pub data Changes { renamed: List<Renamed> = [], shortened: List<Shortened> = [] }

fn Menu.column(self) -> Size { @varied[0].attribute.column }

pub spec fn Menu.is_made_from(self, kept: [Varying]) -> Bool {
  every each in @varied { kept.has(each) }
}

// Returns how many of the menus' attributes the items at i and j differ in.
pub spec fn differences_in(menus: [Menu], i: Int, j: Int) -> Int {
  menus.sum(menu => differences(menu.varied, i, j))
}

fn Menu.combined_with(self, other: Menu) -> Menu {
  claim every each in result.varied { @varied.has(each) or other.varied.has(each) }
  claim every i: Int {
    every j: Int {
      differences(result.varied, i, j)
        == differences(@varied, i, j) + differences(other.varied, i, j)
    }
  }

  Menu {
    varied: (@varied + other.varied).sorted_by(each => each.attribute.column),
    values: @values.along_with(other.values),
  }
}

// Removes the menu with the fewest values. In a tie, that's the later one.
fn take_shortest(edit menus: List<Menu>) -> Menu {
  claim menus.size == old menus.size - 1
  claim (old menus).has(result) and every menu in menus { (old menus).has(menu) }
  claim every i: Int {
    every j: Int {
      differences_in(menus, i, j) + differences(result.varied, i, j)
        == differences_in(old menus, i, j)
    }
  }

  from_end = menus.map(menu => menu.values.count).reversed().find_min_by(count => count)
    else panic("there's a menu")
  menus.remove(menus.size - 1 - from_end)
}

pub spec fn product_of(counts: [Int]) -> Int {
  last = counts.last() else return 1
  product_of(counts[..counts.size - 1]) * last
}

pub spec fn sizes_of(menus: [Menu]) -> [Int] { menus.map(menu => menu.values.count) }

// True if the menus have no more combinations than there are items.
pub spec fn are_filled(menus: [Menu]) -> Bool {
  every menu in menus { product_of(sizes_of(menus)) <= menu.values.classes.size }
}

// Returns how many ways there are to pick one value from each menu.
pub fn combinations(menus: [Menu]) -> i128 {
  require menus.size <= most_options
  claim result == product_of(sizes_of(menus))

  var count: i128 = 1
  for menu in menus { count *= menu.values.count }
  count
}

// True if no item has some combination of these menus' values.
fn have_gaps(menus: [Menu]) -> Bool {
  claim result or are_filled(menus)

  if menus.size < 2 { return false }
  var sold = copy menus[0].values
  for at, menu in menus[1..] {
    invariant every done in menus[..at + 1] { done.values.classes.size == sold.classes.size }

    sold = sold.along_with(menu.values)
  }

  sold.count < combinations(menus)
}

// Returns the positions of two menus that have gaps between them, the lower one first.
fn pair_with_gaps(menus: [Menu]) -> (Size, Size)? {
  claim if result is some((first, second)) { first < second < menus.size }

  for second in reverse 0..menus.size {
    for first in reverse 0..second {
      if have_gaps([menus[first], menus[second]]) { return (first, second) }
    }
  }

  none
}

// Returns the menus in the file's order. `kept` has the best options first, so those are the last
// to be combined in a tie.
pub fn arrange(kept: [Varying], limits: Limits) -> List<Menu> {
  claim result.size <= limits.max_options
  claim if limits.no_gaps { are_filled(result) }

  // The menus have the attributes that were kept, and each of them just once.
  claim every menu in result { menu.is_made_from(kept) }
  claim every i: Int {
    every j: Int { differences_in(result, i, j) == differences(kept, i, j) }
  }

  var menus = kept.map(each => Menu { varied: [each], values: each.values })
  loop {
    invariant every menu in menus { menu.is_made_from(kept) }
    invariant every i: Int {
      every j: Int { differences_in(menus, i, j) == differences(kept, i, j) }
    }

    if limits.no_gaps and pair_with_gaps(menus) is some((first, second)) {
      other = menus.remove(second)
      menus[first] = menus[first].combined_with(other)
    } else if menus.size > limits.max_options or (limits.no_gaps and have_gaps(menus)) {
      shortest = take_shortest(edit menus)
      next_shortest = take_shortest(edit menus)
      menus.push(shortest.combined_with(next_shortest))
    } else {
      break
    }
  }

  spec unsorted = menus
  in_order = menus.sorted_by(menu => menu.column())
  prove product_of(sizes_of(in_order)) == product_of(sizes_of(unsorted)) by {
    product_ignores_order(sizes_of(in_order), sizes_of(unsorted))
  }

  in_order
}

pub spec fn shows_cell(word: Text, cell: Text) -> Bool {
  word == if unicode.trim(cell).is_empty() { "Not specified" } else { unicode.trim(cell) }
}

// True if `word` is the item's value in this column, as it or another of the items spells it.
pub spec fn is_value_of(word: Text, item: Item, column: Size, items: [Item]) -> Bool {
  any other in items {
    agree(other, item, column)
      and sheet.wording(other, column) is some(cell)
      and shows_cell(word, cell)
  }
}

pub spec fn are_values_of(words: [Text], item: Item, among: [Attribute], items: [Item]) -> Bool {
  words.size == among.size
    and every k, word in words { is_value_of(word, item, among[k].column, items) }
}

// True if the label gives the item's own value of each of the option's attributes, as far as
// there's room.
pub spec fn Option.describes(self, label: Text, item: Item, items: [Item]) -> Bool {
  opaque
  any words: List<Text> {
    are_values_of(words, item, @attributes, items) and any uncut: Label {
      uncut.text == words.join(" / ") and lengths.is_fitted(label, uncut, @max_length)
    }
  }
}

// True if the option was made for this length, and all of its labels fit.
pub spec fn Option.keeps_to(self, max_length: LengthLimit?) -> Bool {
  @max_length == max_length and every label in @labels { lengths.fits(label, max_length) }
}

// True if the option has attributes, all of which are among these, and it's named after them.
pub spec fn Option.is_named_from(self, ranked: [Attribute]) -> Bool {
  opaque
  @attributes.size > 0
    and every attribute in @attributes { ranked.has(attribute) }
    and is_form_of(@name, @attributes.map(attribute => attribute.name).join(" / "))
}

// Returns a label for each of an attribute's values, spelled as in the values file, or else as in
// the first item that has it.
pub fn labels_of(varied: Varying, items: [Item]) -> List<Text> {
  claim result.size == varied.values.count
  claim every class, first in varied.values.firsts {
    first < items.size
      and sheet.wording(items[first], varied.attribute.column) is some(cell)
      and shows_cell(result[class], cell)
  }

  varied.values.first_members().map(at => {
    cell: Text = unicode.trim(items[at].value_in(varied.attribute.column))
    if cell.is_empty() { blank_label } else { cell }
  })
}

spec fn Menu.attributes(self) -> [Attribute] { @varied.map(each => each.attribute) }

pub spec fn Menu.describes(self, items: [Item]) -> Bool {
  @values.classes.size == items.size and every each in @varied { each.describes(items) }
}

// Returns each of the menu's values as a word for each of its attributes. So a combined menu lists
// only the combinations that some item has.
fn Menu.words(self, items: [Item]) -> List<List<Text>> {
  proved require @describes(items)
  claim result.size == @values.count
  claim every at, item in items {
    are_values_of(result[@values.classes[at]], item, @attributes(), items)
  }

  own_labels = @varied.map(each => labels_of(each, items))
  @values.first_members().map(at => {
    List.filled_by(@varied.size, index => own_labels[index][@varied[index].values.classes[at]])
  })
}

// True if the positions run from 1 with no gaps, in some order, and none is repeated.
pub spec fn run_from_one(positions: [Size]) -> Bool {
  every position in positions { 1 <= position <= positions.size }
    and every position in 1..=positions.size { positions.has(position) }
    and positions.all_distinct(position => position)
}

// Returns the position that each key would have if they were sorted, from 1.
fn positions_of(keys: [List<Size>]) -> List<Size> {
  claim result.size == keys.size and run_from_one(result)

  in_order = List<Size>.filled_by(keys.size, at => at).sorted_by(at => keys[at][..])
  var positions = List<Size>.filled(keys.size, 0)
  for before, at in in_order {
    invariant every done in 0..before { positions[in_order[done]] == done + 1 }

    positions[at] = before + 1
  }

  positions
}

// Returns the position of each of the menu's values, from 1. They go by its first attribute, and
// then by its next.
fn Menu.positions(self, items: [Item], edit order: Order) -> List<Size> {
  claim result.size == @values.count and run_from_one(result)

  own_places = @varied.map(each => order.places(each, items))
  places = @values.first_members().map(at => {
    List.filled_by(@varied.size, index => own_places[index][@varied[index].values.classes[at]])
  })

  positions_of(places)
}

pub fn positions_in(menus: [Menu], items: [Item], edit order: Order) -> List<List<Size>> {
  claim result.size == menus.size
  claim every n, own in result { own.size == menus[n].values.count and run_from_one(own) }

  var all = List<List<Size>>()
  for at, menu in menus {
    invariant all.size == at

    all.push(menu.positions(items, edit order))
  }

  all
}

pub fn Menu.attribute_names(self) -> List<Text> { @varied.map(each => each.attribute.name) }

// True if the option has a different label for each of the menu's values, which describes the items
// that have that value.
pub spec fn Option.shows(self, menu: Menu, items: [Item]) -> Bool {
  @attributes == menu.attributes()
    and is_form_of(@name, @attributes.map(attribute => attribute.name).join(" / "))
    and @labels.size == menu.values.count
    and names.all_differ(@labels)
    and menu.values.classes.size == items.size
    and every at, item in items { @describes(@labels[menu.values.classes[at]], item, items) }
}

fn Menu.option(
  self,
  name: Text,
  items: [Item],
  max_length: LengthLimit?,
  edit changes: Changes,
) -> Option {
  proved require @describes(items)
  proved require is_form_of(name, @attributes().map(attribute => attribute.name).join(" / "))
  claim result.shows(self, items) and result.keeps_to(max_length)

  words = @words(items)
  uncut = told_apart(words.map(each => each.join(" / ")), edit changes.renamed)
  labels = match max_length {
    some(limit) => lengths.shorten(uncut, limit, edit changes.shortened)
    none => uncut.map(label => label.whole)
  }

  Option { name, labels, attributes: proof_only(@attributes()), max_length: proof_only(max_length) }
}

pub fn options(
  menus: [Menu],
  items: [Item],
  max_length: LengthLimit?,
  edit changes: Changes,
) -> List<Option> {
  proved require every menu in menus { menu.describes(items) }
  claim result.size == menus.size
  claim every n, option in result { option.shows(menus[n], items) }
  claim every option in result { option.keeps_to(max_length) }

  option_names =
    told_apart(menus.map(menu => menu.attribute_names().join(" / ")), edit changes.renamed)
  var shown = List<Option>()
  for at, menu in menus {
    invariant shown.size == at and every n, option in shown { option.shows(menus[n], items) }

    prove menu.attribute_names() == menu.attributes().map(attribute => attribute.name)
    shown.push(menu.option(option_names[at].whole, items, max_length, edit changes))
  }

  shown
}
