// Decides which columns may become options, and which of them a shopper would rather choose by.
import unicode
import ./partition { Partition }
import ./sheet { Item, Sheet }
import ./spelling

// Columns are named here as `plain_name` gives them. The first list is in order of preference.
const familiar_names: List<Text> = [
  "color", "colour", "size", "material", "flavor", "flavour", "scent", "finish", "pattern", "fit",
  "length", "width",
]

// These describe an item, but nobody picks from a menu of them.
const detail_names: List<Text> = [
  "title", "name", "description", "notes", "id", "barcode", "upc", "ean", "gtin", "isbn", "mpn",
  "image", "image url", "url", "cost", "msrp", "sale price", "compare at price",
]

// The columns that the user named.
pub data Wishes { prefer: List<Text> = [], carry: List<Text> = [] }

pub data Attribute { column: Size, name: Text, rank: Rank }

// A lower rank makes a better option. Attributes of equal rank go by their order in the file.
pub data Rank { tier: Tier, place: Size = 0 }

pub type Tier = preferred | familiar | ordinary | weight | serial_number

pub fn Rank.key(self) -> (Int, Int) { (Int(@tier), @place) }

pub type Conflict = required(Text) | carried(Text)

Conflict is Shown {
  fn text(self) -> Text {
    match self {
      :required(name) => "\"{name}\" is the stock code, style, price or quantity, not an attribute"
      :carried(name) => "\"{name}\" can't be both preferred and carried"
    }
  }
}

// Items agree in a column if their values differ only in case or spacing.
pub spec fn agree(a: Item, b: Item, column: Size) -> Bool {
  opaque
  spelling.key(sheet.wording(a, column) else "") == spelling.key(sheet.wording(b, column) else "")
}

pub spec fn look_alike(a: Item, b: Item, among: [Attribute]) -> Bool {
  every attribute in among { agree(a, b, attribute.column) }
}

// True if some attribute tells apart every two of the items.
pub spec fn has_no_lookalikes(items: [Item], among: [Attribute]) -> Bool {
  every i in 0..items.size {
    every j in 0..i { not look_alike(items[i], items[j], among) }
  }
}

// True if the items that are alike in `values` are just those that agree in the column.
pub spec fn are_values_in(values: Partition, items: [Item], column: Size) -> Bool {
  values.classes.size == items.size and every i, a in items {
    every j, b in items { values.alike(i, j) == agree(a, b, column) }
  }
}

pub fn values_in(items: [Item], column: Size) -> Partition {
  claim are_values_in(result, items, column)

  values = Partition.by(items.size, at => spelling.key(items[at].value_in(column)))

  // `by` found the key of every item, so `agree` is defined for them all.
  prove every i in 0..items.size { spelling.key(items[i].value_in(column)) returns _ }
  values
}

fn plain_name(column: Str) -> Text { spelling.key(column).replace("_", " ").replace("-", " ") }

// A column is a serial number if at least nine in ten of its different values are on just one item.
// That leaves room for a placeholder such as "N/A", however many items have it.
fn is_serial_number(items: [Item], column: Size) -> Bool {
  var uses = Map<Text, Int>()
  for item in items {
    value = spelling.key(item.value_in(column))
    if not value.is_empty() { uses.increment(value) }
  }

  10 * uses.count((_, count) => count == 1) >= 9 * uses.size
}

// Returns none for a column that isn't an attribute unless the user says so.
fn usual_rank(list: Sheet, column: Size) -> Rank? {
  name = plain_name(list.columns[column])
  if name.is_empty() or list.layout.title == column or detail_names.has(name) { return none }
  if familiar_names.find(name) is some(place) { return Rank { tier: :familiar, place } }

  // A weight is usually there for shipping, though it's how one picks a dumbbell.
  words = unicode.split_where(name, c => c.is_space() or unicode.is_punctuation_or_symbol(c))
  if words.any(word => word == "weight" or word == "grams") { return Rank { tier: :weight } }

  Rank { tier: if is_serial_number(list.items, column) { :serial_number } else { :ordinary } }
}

// True if the attribute is named after its column, which isn't a required one or one that's
// carried.
pub spec fn Attribute.is_allowed(self, list: Sheet, carry: [Text]) -> Bool {
  @column < list.columns.size
    and (sheet.is_blank(list.columns[@column]) or @name == unicode.trim(list.columns[@column]))
    and not [list.layout.sku, list.layout.style, list.layout.price, list.layout.quantity].has(
      @column
    )
    and every name in carry { sheet.find_column(list.columns, name) != @column }
}

// Returns the sheet's attributes, with the best options first.
pub fn ranked(list: Sheet, wishes: Wishes) -> List<Attribute> {
  claim if succeeds {
    every attribute in result { attribute.is_allowed(list, wishes.carry) }
  }

  required = list.layout.required_columns()
  carried = wishes.carry.map(name => sheet.required_column(list.columns, name))
  preferred = wishes.prefer.map(name => sheet.required_column(list.columns, name))
  for column in preferred {
    if required.has(column) { fail Conflict.required(list.columns[column]) }
    if carried.has(column) { fail Conflict.carried(list.columns[column]) }
  }

  var attributes = List<Attribute>()
  for column in 0..list.columns.size {
    invariant every attribute in attributes { attribute.is_allowed(list, wishes.carry) }

    if required.has(column) or carried.has(column) { continue }
    rank = match preferred.find(column) {
      some(place) => Rank { tier: :preferred, place }
      none => usual_rank(list, column) else continue
    }

    attributes.push(Attribute { column, name: unicode.trim(list.column_name(column)), rank })
  }

  attributes.sorted_by(attribute => attribute.rank.key())
}
