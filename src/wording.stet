// Words each menu's name and values as the shopper sees them.
part proofs/wording

import unicode
import ./attributes { Attribute, agree }
import ./labels { Label, Renamed, is_form_of, told_apart }
import ./lengths { Shortened }
import ./limits { LengthLimit }
import ./menus { Menu }
import ./names
import ./sheet { Item }
import ./varying { Varying }

// Storefronts don't accept an empty option value.
pub const blank_label = "Not specified"

// A menu as the shopper sees it. It has a label for each class of the menu's values.
pub data Option {
  name: Text,
  labels: List<Text>,
  attributes: ProofOnly<List<Attribute>>,
  max_length: ProofOnly<LengthLimit?>,
}

// The names and labels that aren't shown as they were wanted.
pub data Changes { renamed: List<Renamed> = [], shortened: List<Shortened> = [] }

pub spec fn shows_cell(word: Text, cell: Text) -> Bool {
  word == if unicode.trim(cell).is_empty() { "Not specified" } else { unicode.trim(cell) }
}

// True if `word` is the item's value in this column, as it or another of the items spells it.
pub spec fn is_value_of(word: Text, item: Item, column: Size, items: [Item]) -> Bool {
  any other in items {
    agree(other, item, column)
      and sheet.wording(other, column) is some(cell)
      and shows_cell(word, cell)
  }
}

pub spec fn are_values_of(words: [Text], item: Item, among: [Attribute], items: [Item]) -> Bool {
  words.size == among.size
    and every k, word in words { is_value_of(word, item, among[k].column, items) }
}

// True if the label gives the item's own value of each of the option's attributes, as far as
// there's room.
pub spec fn Option.describes(self, label: Text, item: Item, items: [Item]) -> Bool {
  opaque
  any words: List<Text> {
    are_values_of(words, item, @attributes, items) and any uncut: Label {
      uncut.text == words.join(" / ") and lengths.is_fitted(label, uncut, @max_length)
    }
  }
}

// True if the option was made for this length, and all of its labels fit.
pub spec fn Option.keeps_to(self, max_length: LengthLimit?) -> Bool {
  @max_length == max_length and every label in @labels { lengths.fits(label, max_length) }
}

// True if the option has attributes, all of which are among these, and it's named after them.
pub spec fn Option.is_named_from(self, ranked: [Attribute]) -> Bool {
  opaque
  @attributes.size > 0
    and every attribute in @attributes { ranked.has(attribute) }
    and is_form_of(@name, @attributes.map(attribute => attribute.name).join(" / "))
}

// True if the option has a different label for each of the menu's values, which describes the items
// that have that value.
pub spec fn Option.shows(self, menu: Menu, items: [Item]) -> Bool {
  @attributes == menu.attributes()
    and is_form_of(@name, @attributes.map(attribute => attribute.name).join(" / "))
    and @labels.size == menu.values.count
    and names.all_differ(@labels)
    and menu.values.classes.size == items.size
    and every at, item in items { @describes(@labels[menu.values.classes[at]], item, items) }
}

// Returns a label for each of an attribute's values, spelled as in the values file, or else as in
// the first item that has it.
pub fn labels_of(varied: Varying, items: [Item]) -> List<Text> {
  claim result.size == varied.values.count
  claim every class, first in varied.values.firsts {
    first < items.size
      and sheet.wording(items[first], varied.attribute.column) is some(cell)
      and shows_cell(result[class], cell)
  }

  varied.values.first_members().map(at => {
    cell: Text = unicode.trim(items[at].value_in(varied.attribute.column))
    if cell.is_empty() { blank_label } else { cell }
  })
}

// Returns each of the menu's values as a word for each of its attributes. So a combined menu lists
// only the combinations that some item has.
fn words_of(menu: Menu, items: [Item]) -> List<List<Text>> {
  proved require menu.describes(items)
  claim result.size == menu.values.count
  claim every at, item in items {
    are_values_of(result[menu.values.classes[at]], item, menu.attributes(), items)
  }

  own_labels = menu.varied.map(each => labels_of(each, items))
  menu.values.first_members().map(at => {
    List.filled_by(
      menu.varied.size,
      index => own_labels[index][menu.varied[index].values.classes[at]],
    )
  })
}

fn option_for(
  menu: Menu,
  name: Text,
  items: [Item],
  max_length: LengthLimit?,
  edit changes: Changes,
) -> Option {
  proved require menu.describes(items)
  proved require is_form_of(name, menu.attributes().map(attribute => attribute.name).join(" / "))
  claim result.shows(menu, items) and result.keeps_to(max_length)

  words = words_of(menu, items)
  uncut = told_apart(words.map(each => each.join(" / ")), edit changes.renamed)
  labels = match max_length {
    some(limit) => lengths.shorten(uncut, limit, edit changes.shortened)
    none => uncut.map(label => label.whole)
  }

  Option {
    name,
    labels,
    attributes: proof_only(menu.attributes()),
    max_length: proof_only(max_length),
  }
}

pub fn options(
  menus: [Menu],
  items: [Item],
  max_length: LengthLimit?,
  edit changes: Changes,
) -> List<Option> {
  proved require every menu in menus { menu.describes(items) }
  claim result.size == menus.size
  claim every n, option in result { option.shows(menus[n], items) }
  claim every option in result { option.keeps_to(max_length) }

  option_names =
    told_apart(menus.map(menu => menu.attribute_names().join(" / ")), edit changes.renamed)
  var shown = List<Option>()
  for at, menu in menus {
    invariant shown.size == at and every n, option in shown { option.shows(menus[n], items) }

    prove menu.attribute_names() == menu.attributes().map(attribute => attribute.name)
    shown.push(option_for(menu, option_names[at].whole, items, max_length, edit changes))
  }

  shown
}
