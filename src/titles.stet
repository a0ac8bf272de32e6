// Makes a product's title for shoppers, and its handle for the storefront.
import unicode
import ./attributes { Attribute }
import ./marks { is_mark }
import ./partition { Partition }
import ./phrase { Parting, Phrase }
import ./sheet { Item }
import ./spelling

// The ways to look for an attribute's values, in order. Marks join words if they can, so that
// "White Tee, Off-White Trim" loses its first "White".
const partings: List<Parting> = [:punctuation, :hyphens, :slashes, :hyphens_and_slashes]

// Takes each item's value of an attribute out of its title, provided that every title has it.
// Returns false if one doesn't.
fn take_out_values(
  edit phrases: List<Phrase>,
  items: [Item],
  column: Size,
  parting: Parting,
) -> Bool {
  var shortened = List<Phrase>()
  for at, item in items {
    shortened.push(phrases[at])
    value = item.cells[column]
    if not sheet.is_blank(value) and not shortened[at].take_out_last(value, parting) {
      return false
    }
  }

  phrases = shortened
  true
}

fn with_titles(items: [Item], column: Size) -> List<Item> {
  items.filter(item => not sheet.is_blank(item.cells[column]))
}

fn have_one_title(titled: [Item], column: Size) -> Bool {
  titled.all(item => unicode.trim(item.cells[column]) == unicode.trim(titled[0].cells[column]))
}

// Titles have the items' own cells, so those are what has to vary, even if they're all shown alike.
fn cells_vary(items: [Item], column: Size) -> Bool {
  first = spelling.key(items[0].cells[column])
  items.any(item => spelling.key(item.cells[column]) != first)
}

// Returns the titles that aren't blank, without the values that vary among the items. Titles that
// are all the same keep their values.
fn without_values(items: [Item], column: Size, ranked: [Attribute]) -> List<Phrase> {
  titled = with_titles(items, column)
  var phrases = titled.map(item => Phrase(unicode.trim(item.cells[column])))
  if have_one_title(titled, column) { return phrases }

  columns = ranked.map(attribute => attribute.column).sorted()
  for varied in columns.filter(each => cells_vary(items, each)) {
    for parting in partings {
      if take_out_values(edit phrases, titled, varied, parting) { break }
    }
  }

  phrases
}

// Returns the words of the first title that all the others have too, once the values that vary are
// out of them. So "Tee - Light Blue" and "Dark Blue Tee" give "Tee". Blank titles don't count.
// Returns none if no word is shared.
pub fn shared_title(items: [Item], column: Size, ranked: [Attribute]) -> Text? {
  titled = with_titles(items, column)
  first = try titled.first()
  if have_one_title(titled, column) { return unicode.trim(first.cells[column]) }

  var phrases = without_values(items, column, ranked)
  own = phrases.remove(0)
  own.shared_with(phrases)
}

// Items are alike if their titles have the same words in the same order, once the values that vary
// are out of them. A blank title has no words.
pub fn equal_titles(items: [Item], title_column: Size?, ranked: [Attribute]) -> Partition {
  claim result.classes.size == items.size

  column = title_column else return Partition.whole(items.size)
  phrases = without_values(items, column, ranked)
  var words = List.filled(items.size, List<Text>()), next = 0
  for at, item in items {
    if sheet.is_blank(item.cells[column]) { continue }
    words[at] = phrases[next].keys()
    next += 1
  }

  Partition.by(items.size, at => words[at])
}

// Returns the text's words in lower case, joined by hyphens.
pub fn handle(text: Str) -> Text {
  key = unicode.name_key(text)
  words = unicode
    .split_where(key, c => c.is_space() or is_mark(c) or not unicode.is_printable(c))
    .filter(word => not word.is_empty())
  if words.is_empty() { "product" } else { words.join("-") }
}

expect handle(" TEE_01 Red, Écru") == "tee-01-red-écru"
expect handle("***") == "product"
