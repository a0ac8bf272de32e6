// Reads the values file, in which the shop says how its values are shown and which come first.
import ./attributes { Attribute }
import ./sheet { Item, Sheet, Term }
import ./spelling

const headings: List<Text> = ["column", "value", "shown"]

// A row of the file. If its `shown` was blank, that's its value.
pub data Entry { row: Size, column: Text, value: Text, shown: Text }

pub type Glossary {
  pub readonly entries: List<Entry>,
  terms: Map<(Text, Text), Frozen<Term>>,  // By the keys of a column and a value.
}

pub type Problem =
  | blank(row: Size, heading: Text)
  | clash(later: Entry, earlier: Entry)
  | missing_column(Entry)
  | not_an_option(Entry)

fn Entry.describe(self) -> Text { "row {@row} shows \"{@value}\" as \"{@shown}\"" }

Problem is Shown {
  fn text(self) -> Text {
    match self {
      :blank(row, heading) => "row {row} has a blank \"{heading}\""
      :clash(later, earlier) => "{later.describe()}, but {earlier.describe()}"
      :missing_column(entry) => "there's no column called \"{entry.column}\", which row {entry.row} of the values file names"
      :not_an_option(entry) =>
        "\"{entry.column}\" can't be an option, but row {entry.row} of the values file names it"
    }
  }
}

pub fn Glossary.empty() -> Glossary { Glossary { entries: [], terms: Map() } }

// Returns none if the file says nothing about this cell.
fn Glossary.term_for(self, column_key: Text, cell: Str) -> Frozen<Term>? {
  @terms.get((column_key, spelling.key(cell)))
}

fn Glossary.first_mention(self, column: Text, word: Text) -> Entry {
  @entries.first_where(
    entry => spelling.key(entry.column) == column
      and (spelling.key(entry.value) == word or spelling.key(entry.shown) == word)
  ) else panic("each term came from an entry")
}

// A shown value stands for itself too, so neither it nor the value may be shown as anything else.
fn Glossary.add(edit self, entry: Entry) {
  column = spelling.key(entry.column)
  value = spelling.key(entry.value)
  shown = spelling.key(entry.shown)
  for word in [value, shown] {
    if @terms.get((column, word)) is some(known) and spelling.key(known.shown) != shown {
      fail Problem.clash(entry, @first_mention(column, word))
    }
  }

  term = @terms.get((column, shown)) else Frozen.of(Term { shown: entry.shown, row: entry.row })
  @terms[(column, shown)] = term
  @terms[(column, value)] = term
  @entries.push(entry)
}

fn entry_in(row: Item, layout: [Size]) -> Entry {
  (column, value, shown) = (row.cells[layout[0]], row.cells[layout[1]], row.cells[layout[2]])
  if sheet.is_blank(column) { fail Problem.blank(row.number, "column") }
  if sheet.is_blank(value) { fail Problem.blank(row.number, "value") }
  Entry { row: row.number, column, value, shown: if sheet.is_blank(shown) { value } else { shown } }
}

pub fn read(text: Str) -> Glossary {
  rows = sheet.filled_rows(text, sheet.separator_of(text, headings))
  header = rows.first() else fail sheet.Problem.empty
  sheet.refuse_repeated_columns(header.cells)
  layout = headings.map(name => sheet.required_column(header.cells, name))
  sheet.refuse_wrong_lengths(rows[1..], header.cells.size)

  var glossary = Glossary.empty()
  for row in rows[1..] { glossary.add(entry_in(row, layout)) }
  glossary
}

// Gives each of the list's cells its term, if it has one.
pub fn Glossary.reword(self, edit list: Sheet) {
  if @entries.is_empty() { return }

  keys = list.columns.map(column => spelling.key(column))
  named = Set.of(@entries.map(entry => spelling.key(entry.column)))
  is_named = keys.map(key => named.has(key))
  for edit item in list.items {
    terms = List<Frozen<Term>?>.filled_by(keys.size, column => {
      if is_named[column] { @term_for(keys[column], item.cells[column]) } else { none }
    })

    item.edit_value(row => { row.terms = terms })
  }
}

// Refuses the list unless each column that the file names is one of its attributes.
pub fn Glossary.check_columns(self, columns: [Text], ranked: [Attribute]) {
  allowed = Set.of(ranked.map(attribute => spelling.key(columns[attribute.column])))
  for entry in @entries {
    if allowed.has(spelling.key(entry.column)) { continue }
    if sheet.find_column(columns, entry.column) is none { fail Problem.missing_column(entry) }
    fail Problem.not_an_option(entry)
  }
}
