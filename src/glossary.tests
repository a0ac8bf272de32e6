import csv

fn of(rows: Str) -> Glossary { read("column,value,shown\n{rows}") }

fn refusal(rows: Str) -> Text? {
  _ = of(rows) catch e { return "{e}" }
  none
}

fn Glossary.shows(self, column: Str, cell: Str) -> (Text, Int)? {
  term = try @term_for(column, cell)
  (term.shown, term.row)
}

test "a shown value's first row gives its spelling and its place" {
  glossary = of("Size,Sm,S\nColor,Sky Blue, \nsize,SMALL,s\nSize,Sm,S\nSize,s,")
  for cell in ["Sm", " small", "s"] { expect glossary.shows("SIZE", cell) == ("S", 2) }
  expect glossary.shows("Color", "sky\u{a0} blue") == ("Sky Blue", 3)
  expect glossary.shows("Color", "Sm") is none and glossary.shows("Size", "") is none
}

test "the file is read like the list" {
  text = "\u{feff}\r\n,,\r\nShown, VALUE,Note,column\r\n,,,\r\nS,\"Sm\",old,Size\r\n"
  expect read(text.replace(",", each(",", ";", "\t", "|"))).shows("Size", "Sm") == ("S", 5)
  expect of("").entries.is_empty()
}

test "a malformed file is refused" {
  expect read("") fails sheet.Problem.empty
  expect read("column,value\n") fails sheet.Problem.missing_column("shown")
  expect read("column,value,shown,Value\n") fails sheet.Problem.repeated_column("Value")
  expect of("Size,Sm") fails sheet.Problem.wrong_cell_count(2, 2, 3)
  expect of("Size,\"Sm,S") fails csv.ParseError { .. }
  expect refusal("Size,Sm,S\n ,Md,M") == `row 3 has a blank "column"`
  expect refusal("Size,\u{a0},S") == `row 2 has a blank "value"`
}

test "rows that clash are both named" {
  expect refusal("Fit,Sm,Slim\nSize,Sm,S\nsize,SM,M")
    == `row 4 shows "SM" as "M", but row 3 shows "Sm" as "S"`
  expect refusal("Size,Sm,Small\nSize,Small,S")
    == `row 3 shows "Small" as "S", but row 2 shows "Sm" as "Small"`
  expect refusal("Size,Small,S\nSize,Sm,Small")
    == `row 3 shows "Sm" as "Small", but row 2 shows "Small" as "S"`
}

test "a file is refused just when it shows a value as two, or a shown value as another" {
  words: List<Text> = ["a", "b", "c", ""]
  rows = List.filled_by(3, _ => (words[each(0..3)], words[each(0..4)]))
  pairs = rows.map(((value, shown)) => (value, if shown.is_empty() { value } else { shown }))
  clashes = pairs.any(a => pairs.any(b => a.1 != b.1 and (a.0 == b.0 or a.1 == b.0)))
  text = rows.map(((value, shown)) => "Size,{value},{shown.upper_ascii()}").join("\n")
  expect (refusal(text) is not none) == clashes
}
