// Reads the values file, in which the shop says how its values are shown and which come first.
import ./attributes { Attribute }
import ./sheet { Item, Sheet, Term }
import ./spelling

const headings: List<Text> = ["column", "value", "shown"]

// A row of the file. If its `shown` was blank, that's its value.
pub data Entry { row: Size, column: Text, value: Text, shown: Text }

pub type Glossary {
  pub readonly entries: List<Entry>,
  terms: Map<(Text, Text), Frozen<Term>>,  // By the keys of a column and a value.
}
  claim every column: Text {
    every key: Text {
      is_term_for(@terms.get((column, key)), column, key, @entries)
    }
  }

spec fn Entry.is_about(self, column: Text, key: Text) -> Bool {
  spelling.key(@column) == column and (spelling.key(@value) == key or spelling.key(@shown) == key)
}

// True if the term is what an entry says for the column and value that have these keys, or if it's
// none and no entry says anything.
spec fn is_term_for(term: Frozen<Term>?, column: Text, key: Text, entries: [Entry]) -> Bool {
  match term {
    some(found) => any entry in entries {
      entry.is_about(column, key) and spelling.key(entry.shown) == spelling.key(found.shown)
    }
    none => every entry in entries { not entry.is_about(column, key) }
  }
}

// True if each of the item's cells has just the term that the file gives it.
pub spec fn Glossary.words(self, item: Item, columns: [Text]) -> Bool {
  opaque
  every at, name in columns {
    if item.cells.get(at) is some(cell) {
      is_term_for(item.terms.get(at) else none, spelling.key(name), spelling.key(cell), @entries)
    }
  }
}

spec fn is_under(cell: Text, heading: Str, cells: [Text], header: [Text]) -> Bool {
  sheet.find_column(header, heading) is some(at) and cells.get(at) == cell
}

spec fn Entry.is_read_from(self, cells: [Text], header: [Text]) -> Bool {
  is_under(@column, "column", cells, header)
    and is_under(@value, "value", cells, header)
    and any cell in cells {
      is_under(cell, "shown", cells, header)
        and @shown == if sheet.is_blank(cell) { @value } else { cell }
    }
}

spec fn Glossary.has_rows(self, rows: [Item], text: [u8], separator: u8) -> Bool {
  opaque
  sheet.are_filled_rows(rows.map(row => row.cells), text, separator)
    and rows.size == 1 + @entries.size
    and every at, entry in @entries { entry.is_read_from(rows[1 + at].cells, rows[0].cells) }
}

// True if the entries are the text's rows, apart from its header and the empty ones.
pub spec fn Glossary.is_read_from(self, text: [u8]) -> Bool {
  opaque
  any separator: u8 {
    any rows: List<Item> { @has_rows(rows, text, separator) }
  }
}

pub type Problem =
  | blank(row: Size, heading: Text)
  | clash(later: Entry, earlier: Entry)
  | missing_column(Entry)
  | not_an_option(Entry)

fn Entry.describe(self) -> Text { "row {@row} shows \"{@value}\" as \"{@shown}\"" }

Problem is Shown {
  fn text(self) -> Text {
    match self {
      :blank(row, heading) => "row {row} has a blank \"{heading}\""
      :clash(later, earlier) => "{later.describe()}, but {earlier.describe()}"
      :missing_column(entry) => "there's no column called \"{entry.column}\", which row {entry.row} of the values file names"
      :not_an_option(entry) =>
        "\"{entry.column}\" can't be an option, but row {entry.row} of the values file names it"
    }
  }
}

pub fn Glossary.empty() -> Glossary { Glossary { entries: [], terms: Map() } }

// Returns none if the file says nothing about this cell.
fn Glossary.term_for(self, column_key: Text, cell: Str) -> Frozen<Term>? {
  @terms.get((column_key, spelling.key(cell)))
}

fn Glossary.first_mention(self, column: Text, word: Text) -> Entry {
  @entries.first_where(
    entry => spelling.key(entry.column) == column
      and (spelling.key(entry.value) == word or spelling.key(entry.shown) == word)
  ) else panic("each term came from an entry")
}

// A shown value stands for itself too, so neither it nor the value may be shown as anything else.
fn Glossary.add(edit self, entry: Entry) {
  claim if succeeds { @entries == old @entries + [entry] }

  column = spelling.key(entry.column)
  value = spelling.key(entry.value)
  shown = spelling.key(entry.shown)
  for word in [value, shown] {
    if @terms.get((column, word)) is some(known) and spelling.key(known.shown) != shown {
      fail Problem.clash(entry, @first_mention(column, word))
    }
  }

  term = @terms.get((column, shown)) else Frozen.of(Term { shown: entry.shown, row: entry.row })
  @terms[(column, shown)] = term
  @terms[(column, value)] = term
  @entries.push(entry)
}

fn entry_in(row: Item, layout: [Size]) -> Entry {
  (column, value, shown) = (row.cells[layout[0]], row.cells[layout[1]], row.cells[layout[2]])
  if sheet.is_blank(column) { fail Problem.blank(row.number, "column") }
  if sheet.is_blank(value) { fail Problem.blank(row.number, "value") }
  Entry { row: row.number, column, value, shown: if sheet.is_blank(shown) { value } else { shown } }
}

pub fn read(text: Str) -> Glossary {
  claim if succeeds { result.is_read_from(text) }

  separator = sheet.separator_of(text, headings)
  rows = sheet.filled_rows(text, separator)
  header = rows.first() else fail sheet.Problem.empty
  sheet.refuse_repeated_columns(header.cells)
  layout = headings.map(name => sheet.required_column(header.cells, name))
  sheet.refuse_wrong_lengths(rows[1..], header.cells.size)

  var glossary = Glossary.empty()
  for at, row in rows[1..] {
    invariant glossary.entries.size == at
    invariant every n, entry in glossary.entries {
      entry.is_read_from(rows[1 + n].cells, header.cells)
    }

    glossary.add(entry_in(row, layout))
  }

  prove glossary.has_rows(rows, text, separator)
  glossary
}

// Gives each of the list's cells its term, if it has one.
pub fn Glossary.reword(self, edit list: Sheet) {
  proved require every item in list.items { item.terms.size == 0 }
  claim every item in list.items { @words(item, list.columns) }

  // No cell changes.
  claim identical(list, Sheet { ..old list, items: list.items })
  claim list.items.map(item => item.cells) == (old list.items).map(item => item.cells)

  if @entries.is_empty() { return }

  keys = list.columns.map(column => spelling.key(column))
  named = Set.of(@entries.map(entry => spelling.key(entry.column)))
  is_named = keys.map(key => named.has(key))
  for edit item in list.items {
    terms = List<Frozen<Term>?>.filled_by(keys.size, column => {
      if is_named[column] { @term_for(keys[column], item.cells[column]) } else { none }
    })

    item.edit_value(row => { row.terms = terms })
  }
}

// Refuses the list unless each column that the file names is one of its attributes.
pub fn Glossary.check_columns(self, columns: [Text], ranked: [Attribute]) {
  allowed = Set.of(ranked.map(attribute => spelling.key(columns[attribute.column])))
  for entry in @entries {
    if allowed.has(spelling.key(entry.column)) { continue }
    if sheet.find_column(columns, entry.column) is none { fail Problem.missing_column(entry) }
    fail Problem.not_an_option(entry)
  }
}
