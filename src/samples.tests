// Makes flat lists for the tests, and takes them as far as the code under test needs.
import ./attributes { Attribute, Wishes }
import ./catalog { Catalog }
import ./limits { Limits }
import ./menus
import ./sheet { Item, Sheet }
import ./varying
import ./wording

// A list that has been read, with its attributes from the best to the worst.
pub data Sample { list: Sheet, ranked: List<Attribute> }

pub fn Sample.new(list: Sheet, wishes: Wishes = Wishes {}) -> Sample {
  Sample { list, ranked: attributes.ranked(list, wishes) }
}

pub fn Sample.regroup(self, limits: Limits = Limits {}, is_sorted: Bool = false) -> Catalog {
  catalog.regroup(@list, @ranked, limits, is_sorted)
}

pub fn Sample.sku(self, item: Item) -> Text { item.cells[@list.layout.sku] }

pub fn read(text: Str) -> Sample { Sample(sheet.read(text)) }

// Writes a list of one style, Tee, with the stock codes T1, T2 and so on.
pub fn one_style_csv(columns: Str, rows: [Text]) -> Text {
  var text = "sku,style,price,quantity,{columns}\n"
  for at, row in rows { text.add("T{at + 1},Tee,9.50,1,{row}\n") }
  text
}

pub fn one_style(columns: Str, rows: [Text], wishes: Wishes = Wishes {}) -> Sample {
  Sample(sheet.read(one_style_csv(columns, rows)), wishes)
}

// Returns a row for each way to take one value from each list.
pub fn grid(lists: [List<Text>]) -> List<Text> {
  var rows = copy lists[0]
  for values in lists[1..] {
    rows = rows.flat_map(row => values.map(value => "{row},{value}"))
  }

  rows
}

// Returns a line for each option of the one product that these rows make.
pub fn options_of(columns: Str, rows: [Text], limits: Limits = Limits {}) -> List<Text> {
  sample = one_style(columns, rows)
  arranged = menus.arrange(varying.choose(sample.list.items, sample.ranked).kept, limits)
  var changes = wording.Changes {}
  wording.options(arranged, sample.list.items, limits.max_length, edit changes)
    .map(option => "{option.name}: {option.labels.join(", ")}")
}
