// Reads the shop's flat list. Cells are kept as text, so a price or a quantity is never rounded or
// rewritten.
import csv
import unicode
import ./spelling

const separators: List<csv.Separator> = [',', ';', '\t', '|']

// A value as the values file shows it, with the spelling and the number of its first row there.
pub data Term { shown: Text, row: Size }

pub data Row {
  number: Size,  // The one that a spreadsheet shows.
  cells: List<Text>,
  terms: List<Frozen<Term>?> = [],  // What the values file says for each cell, if there is one.
}

pub fn Row.term(self, column: Size) -> read Frozen<Term>? { try @terms.get(column) }

// Returns the cell in the shop's own words.
pub fn Row.value_in(self, column: Size) -> Str {
  if @term(column) is some(term) { term.shown } else { @cells[column] }
}

// Items are shared, since they're regrouped several times and never changed.
pub type Item = Frozen<Row>

// Returns what the values file says for the item's cell, or else the cell itself.
pub spec fn wording(item: Item, column: Size) -> Text? {
  if item.terms.get(column) is some(some(term)) { term.shown } else { item.cells.get(column) }
}

// The names of the columns that every list needs, and of its titles if they have an unusual one.
pub data Headings {
  sku: Text = "sku",
  style: Text = "style",
  price: Text = "price",
  quantity: Text = "quantity",
  title: Text? = none,
}

// The positions of those columns.
pub data Layout { sku: Size, style: Size, price: Size, quantity: Size, title: Size? }

pub data Sheet { columns: List<Text>, layout: Layout, items: List<Item>, separator: csv.Separator }

pub type Problem =
  | empty
  | missing_column(Text)
  | repeated_column(Text)
  | shared_column
  | wrong_cell_count(row: Size, found: Size, expected: Size)
  | blank_sku(row: Size)
  | repeated_sku(row: Size, sku: Text, first_row: Size)

Problem is Shown {
  fn text(self) -> Text {
    match self {
      :empty => "there's no header row"
      :missing_column(name) => "there's no column called \"{name}\""
      :repeated_column(name) => "two columns are called \"{name}\""
      :shared_column => "the stock code, style, price and quantity each need their own column"
      :wrong_cell_count(row, found, expected) =>
        "row {row} has {found.with_noun("cell", "cells")}, but the header has {expected}"
      :blank_sku(row) => "row {row} has no stock code"
      :repeated_sku(row, sku, first_row) =>
        "row {row} repeats the stock code \"{sku}\" from row {first_row}"
    }
  }
}

pub fn is_blank(cell: Str) -> Bool { unicode.trim(cell).is_empty() }

pub fn find_column(columns: [Text], name: Str) -> Size? {
  key = spelling.key(name)
  columns.find_where(column => spelling.key(column) == key)
}

// True if the column has this name, whatever its case and spacing.
pub spec fn is_called(columns: [Text], column: Size, name: Str) -> Bool {
  column < columns.size and spelling.key(columns[column]) == spelling.key(name)
}

pub fn required_column(columns: [Text], name: Str) -> Size {
  claim if succeeds {
    is_called(columns, result, name) and find_column(columns, name) == result
  }

  find_column(columns, name) else fail Problem.missing_column(name)
}

// A nameless column goes by its number.
pub fn Sheet.column_name(self, column: Size) -> Text {
  if is_blank(@columns[column]) { "column {column + 1}" } else { @columns[column] }
}

pub fn Layout.required_columns(self) -> List<Size> { [@sku, @style, @price, @quantity] }

spec fn Layout.follows(self, columns: [Text], headings: Headings) -> Bool {
  is_called(columns, @sku, headings.sku)
    and is_called(columns, @style, headings.style)
    and is_called(columns, @price, headings.price)
    and is_called(columns, @quantity, headings.quantity)
}

pub fn refuse_repeated_columns(columns: [Text]) {
  var seen = Set<Text>()
  for column in columns {
    if is_blank(column) { continue }  // Spreadsheets often export a few nameless columns.
    if not seen.add(spelling.key(column)) { fail Problem.repeated_column(column) }
  }
}

pub fn refuse_wrong_lengths(rows: [Item], size: Size) {
  claim if succeeds {
    every row in rows { row.cells.size == size }
  }

  for row in rows {
    if row.cells.size != size {
      fail Problem.wrong_cell_count(row.number, row.cells.size, size)
    }
  }
}

fn read_layout(columns: [Text], headings: Headings) -> Layout {
  claim if succeeds { result.follows(columns, headings) }

  refuse_repeated_columns(columns)
  layout = Layout {
    sku: required_column(columns, headings.sku),
    style: required_column(columns, headings.style),
    price: required_column(columns, headings.price),
    quantity: required_column(columns, headings.quantity),
    title: match headings.title {
      some(name) => required_column(columns, name)
      none => find_column(columns, "title") else find_column(columns, "name")
    },
  }

  if Set.of(layout.required_columns()).size < 4 { fail Problem.shared_column }
  layout
}

// True if these are the rows and cells of the CSV text, by the csv package's own definition.
pub spec fn spells(text: [u8], separator: u8, table: [List<Text>]) -> Bool {
  are_same(csv.table_of(text, separator), table)
}

spec fn are_same(found: [List<List<u8>>], table: [List<Text>]) -> Bool {
  found.size == table.size and every k, cells in table {
    found[k].size == cells.size and every j, cell in cells { found[k][j] == cell }
  }
}

// True if no two of the items have the same cell, even ignoring the spaces around it.
pub spec fn all_differ_in(items: [Item], column: Size) -> Bool {
  every i in 0..items.size {
    every j in 0..i {
      unicode.trim(items[j].cells.get(column) else "")
        != unicode.trim(items[i].cells.get(column) else "")
    }
  }
}

fn refuse_bad_skus(items: [Item], column: Size) {
  claim if succeeds { all_differ_in(items, column) }

  var first_rows = Map<Text, Size>()
  for item in items {
    sku = unicode.trim(item.cells[column])
    if sku.is_empty() { fail Problem.blank_sku(item.number) }
    if first_rows.get(sku) is some(first) { fail Problem.repeated_sku(item.number, sku, first) }
    first_rows[sku] = item.number
  }
}

spec fn cells_of(rows: [Row]) -> [List<Text>] { rows.map(row => row.cells) }

spec fn without_empty_rows(rows: [Row]) -> [Row] {
  rows.filter(row => row.cells.any(cell => not unicode.trim(cell).is_empty()))
}

fn is_empty_row(cells: [Text]) -> Bool { cells.all(cell => is_blank(cell)) }

// True if this separator splits the header into columns that have all of these names.
fn has_headings(text: Str, separator: csv.Separator, names: [Text]) -> Bool {
  var reader = csv.reader(text, separator)
  while reader.next() catch _ { return false } {
    if is_empty_row(reader.row) { continue }
    return names.all(name => find_column(reader.row, name) is not none)
  }

  false
}

// If none gives the columns, the file is refused, and the guess only helps to say why.
pub fn separator_of(text: Str, names: [Text]) -> csv.Separator {
  separators.first_where(each => has_headings(text, each, names)) else csv.guess_separator(text)
}

// True if `table` is the text's rows, apart from the empty ones.
pub spec fn are_filled_rows(table: [List<Text>], text: [u8], separator: u8) -> Bool {
  any rows: List<Row> {
    spells(csv.without_bom(text, true), separator, cells_of(rows))
      and table == cells_of(without_empty_rows(rows))
  }
}

pub fn filled_rows(text: Str, separator: csv.Separator) -> List<Item> {
  claim if succeeds {
    are_filled_rows(result.map(row => row.cells), text, separator)
  }

  claim if succeeds {
    every row in result { row.terms.size == 0 }
  }

  var reader = csv.reader(text, separator), filled = List<Item>()
  spec var rows = List<Row>()
  spec whole = csv.table_of(csv.without_bom(text, true), separator)
  while reader.next() {
    invariant reader.separator_byte() == separator and not reader.is_exact()
    invariant rows.size + reader.remaining().size <= text.size
    invariant rows.size <= whole.size
    invariant whole[rows.size..] == csv.table_of(reader.remaining(), separator)
    invariant are_same(whole[..rows.size], cells_of(rows))
    invariant filled.map(row => row.cells) == cells_of(without_empty_rows(rows))

    spec rows = rows + [Row { number: reader.row_number, cells: reader.row }]
    if is_empty_row(reader.row) { continue }
    filled.push(Frozen.of(Row { number: reader.row_number, cells: reader.row }))
  }

  prove whole.size == rows.size
  prove spells(csv.without_bom(text, true), separator, cells_of(rows))
  filled
}

// True if the columns are the text's first row that isn't empty, and the items are all the others.
pub spec fn Sheet.is_read_from(self, text: [u8], headings: Headings) -> Bool {
  opaque
  @layout.follows(@columns, headings)
    and all_differ_in(@items, @layout.sku)
    and every item in @items { item.cells.size == @columns.size }
    and are_filled_rows([@columns] + @items.map(item => item.cells), text, @separator)
}

pub proof fn only_cells_are_read(before: Sheet, after: Sheet, text: [u8], headings: Headings) {
  require before.is_read_from(text, headings),
    identical(after, Sheet { ..before, items: after.items })
  require after.items.map(item => item.cells) == before.items.map(item => item.cells)
  claim after.is_read_from(text, headings)
}

pub fn read(text: Str, headings: Headings = Headings {}) -> Sheet {
  // A list is only accepted if no two of its items have the same stock code.
  claim if succeeds { all_differ_in(result.items, result.layout.sku) }
  claim if succeeds { result.is_read_from(text, headings) }
  claim if succeeds {
    every item in result.items { item.terms.size == 0 }
  }

  separator = separator_of(text, [headings.sku, headings.style, headings.price, headings.quantity])
  rows = filled_rows(text, separator)
  header = rows.first() else fail Problem.empty
  layout = read_layout(header.cells, headings)
  items = copy rows[1..]
  refuse_wrong_lengths(items, header.cells.size)
  refuse_bad_skus(items, layout.sku)
  Sheet { columns: header.cells, layout, items, separator }
}
