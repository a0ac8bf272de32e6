// Reads the values file, in which the shop says how its values are shown and which come first.
import ./sheet { Item }
import ./spelling

const headings: List<Text> = ["column", "value", "shown"]

// A row of the file. If its `shown` was blank, that's its value.
pub data Entry { row: Size, column: Text, value: Text, shown: Text }

// A shown value, with the spelling and the number of its first row.
pub data Term { shown: Text, row: Size }

pub type Glossary {
  pub readonly entries: List<Entry> = [],
  terms: Map<(Text, Text), Frozen<Term>> = Map(),  // By the keys of a column and a value.
}

pub type Problem = blank(row: Size, heading: Text) | clash(later: Entry, earlier: Entry)

fn Entry.describe(self) -> Text { "row {@row} shows \"{@value}\" as \"{@shown}\"" }

Problem is Shown {
  fn text(self) -> Text {
    match self {
      :blank(row, heading) => "row {row} has a blank \"{heading}\""
      :clash(later, earlier) => "{later.describe()}, but {earlier.describe()}"
    }
  }
}

// Returns none if the file says nothing about this cell.
fn Glossary.term_for(self, column: Str, cell: Str) -> Frozen<Term>? {
  @terms.get((spelling.key(column), spelling.key(cell)))
}

fn Glossary.first_mention(self, column: Text, word: Text) -> Entry {
  @entries.first_where(
    entry => spelling.key(entry.column) == column
      and (spelling.key(entry.value) == word or spelling.key(entry.shown) == word)
  ) else panic("each term came from an entry")
}

// A shown value stands for itself too, so neither it nor the value may be shown as anything else.
fn Glossary.add(edit self, entry: Entry) {
  column = spelling.key(entry.column)
  value = spelling.key(entry.value)
  shown = spelling.key(entry.shown)
  for word in [value, shown] {
    if @terms.get((column, word)) is some(known) and spelling.key(known.shown) != shown {
      fail Problem.clash(entry, @first_mention(column, word))
    }
  }

  term = @terms.get((column, shown)) else Frozen.of(Term { shown: entry.shown, row: entry.row })
  @terms[(column, shown)] = term
  @terms[(column, value)] = term
  @entries.push(entry)
}

fn entry_in(row: Item, layout: [Size]) -> Entry {
  (column, value, shown) = (row.cells[layout[0]], row.cells[layout[1]], row.cells[layout[2]])
  if sheet.is_blank(column) { fail Problem.blank(row.number, "column") }
  if sheet.is_blank(value) { fail Problem.blank(row.number, "value") }
  Entry { row: row.number, column, value, shown: if sheet.is_blank(shown) { value } else { shown } }
}

pub fn read(text: Str) -> Glossary {
  rows = sheet.filled_rows(text, sheet.separator_of(text, headings))
  header = rows.first() else fail sheet.Problem.empty
  sheet.refuse_repeated_columns(header.cells)
  layout = headings.map(name => sheet.required_column(header.cells, name))
  sheet.refuse_wrong_lengths(rows[1..], header.cells.size)

  var glossary = Glossary {}
  for row in rows[1..] { glossary.add(entry_in(row, layout)) }
  glossary
}
