import csv
import ./samples { Sample }

fn of(rows: Str) -> Glossary { read("column,value,shown\n{rows}") }

fn refusal(rows: Str) -> Text? {
  _ = of(rows) catch e { return "{e}" }
  none
}

fn Glossary.shows(self, column: Str, cell: Str) -> (Text, Int)? {
  term = try @term_for(spelling.key(column), cell)
  (term.shown, term.row)
}

test "a shown value's first row gives its spelling and its place" {
  glossary = of("Size,Sm,S\nColor,Sky Blue, \nsize,SMALL,s\nSize,Sm,S\nSize,s,")
  for cell in ["Sm", " small", "s"] { expect glossary.shows("SIZE", cell) == ("S", 2) }
  expect glossary.shows("Color", "sky\u{a0} blue") == ("Sky Blue", 3)
  expect glossary.shows("Color", "Sm") is none and glossary.shows("Size", "") is none
}

test "the file is read like the list" {
  text = "\u{feff}\r\n,,\r\nShown, VALUE,Note,column\r\n,,,\r\nS,\"Sm\",old,Size\r\n"
  expect read(text.replace(",", each(",", ";", "\t", "|"))).shows("Size", "Sm") == ("S", 5)
  expect of("").entries.is_empty()
}

test "a malformed file is refused" {
  expect read("") fails sheet.Problem.empty
  expect read("column,value\n") fails sheet.Problem.missing_column("shown")
  expect read("column,value,shown,Value\n") fails sheet.Problem.repeated_column("Value")
  expect of("Size,Sm") fails sheet.Problem.wrong_cell_count(2, 2, 3)
  expect of("Size,\"Sm,S") fails csv.ParseError { .. }
  expect refusal("Size,Sm,S\n ,Md,M") == `row 3 has a blank "column"`
  expect refusal("Size,\u{a0},S") == `row 2 has a blank "value"`
}

test "rows that clash are both named" {
  expect refusal("Fit,Sm,Slim\nSize,Sm,S\nsize,SM,M")
    == `row 4 shows "SM" as "M", but row 3 shows "Sm" as "S"`
  expect refusal("Size,Sm,Small\nSize,Small,S")
    == `row 3 shows "Small" as "S", but row 2 shows "Sm" as "Small"`
  expect refusal("Size,Small,S\nSize,Sm,Small")
    == `row 3 shows "Sm" as "Small", but row 2 shows "Small" as "S"`
}

test "a file is refused just when it shows a value as two, or a shown value as another" {
  words: List<Text> = ["a", "b", "c", ""]
  rows = List.filled_by(3, _ => (words[each(0..3)], words[each(0..4)]))
  pairs = rows.map(((value, shown)) => (value, if shown.is_empty() { value } else { shown }))
  clashes = pairs.any(a => pairs.any(b => a.1 != b.1 and (a.0 == b.0 or a.1 == b.0)))
  text = rows.map(((value, shown)) => "Size,{value},{shown.upper_ascii()}").join("\n")
  expect (refusal(text) is not none) == clashes
}

// Returns a line for each product, with its title and its variants' stock codes and values.
fn Glossary.products(self, columns: Str, rows: [Text]) -> List<Text> {
  var list = sheet.read(samples.one_style_csv(columns, rows))
  @reword(edit list)
  sample = Sample(list)
  @check_columns(list.columns, sample.ranked)
  sample.regroup(is_sorted: true).products.map(each => {
    variants = each.variants.map(variant => ([sample.sku(variant.item)] + variant.values).join(" "))
    "{each.title}: {variants.join(", ")}"
  })
}

test "the file's values come first, and the rest are sorted without them" {
  expect of("Size,Tall,\nSize,Kids,Child\nSize,Long,tall")
      .products("Size", ["", "L", "child", "S", "Long"])
    == ["Tee: T5 Tall, T3 Child, T4 S, T2 L, T1 Not specified"]
}

test "values that are shown alike are one value when attributes are dropped" {
  rows: List<Text> = ["Grey,S", "Gray,M", "Red,S", "Red,M"]
  expect of("Color,Grey,Gray").products("Color,Size", rows[..2]) == ["Tee: T1 S, T2 M"]
  expect of("").products("Color,Size", rows[..2]) == ["Tee: T1 Grey, T2 Gray"]
  expect of("Color,Grey,Gray").products("Color,Size", rows)
    == ["Tee: T1 Gray S, T2 Gray M, T3 Red S, T4 Red M"]
}

test "values that are shown alike are one value when serial numbers are found" {
  rows: List<Text> = ["Ash,S,1", "Cinder,M,1", "Fog,S,2", "Mist,M,2"]
  expect of("").products("Shade,Size,Weight", rows) == ["Tee: T1 S 1, T3 S 2, T2 M 1, T4 M 2"]
  expect of("Shade,Cinder,Ash\nShade,Mist,Fog").products("Shade,Size,Weight", rows)
    == ["Tee: T1 Ash S, T2 Ash M, T3 Fog S, T4 Fog M"]
}

test "a title loses its item's own cell, even if all the cells are shown alike" {
  glossary = of("Color,Light Grey,Light Gray")
  rows: List<Text> = [
    "Cat Mug Light Grey,Light Grey,S",
    "Dog Mug Light Gray,Light Gray,M",
    "Cat Mug Light Gray,Light Gray,M",
    "Dog Mug Light Grey,Light Grey,S",
  ]
  expect glossary.products("title,Color,Size", rows)
    == ["Cat Mug: T1 S, T3 M", "Dog Mug: T4 S, T2 M"]
}

test "a value that's shown as Not specified isn't a blank" {
  expect of("Size,N/A,Not specified").products("Size", ["N/A", ""])
    == ["Tee: T1 Not specified, T2 Not specified (2)"]
}

test "each column that the file names has to be an attribute" {
  expect of("Hue,a,b").products("Size", ["S"]) fails Problem.missing_column(_)
  column = each("sku", "style", "price", "quantity", "title", "Barcode")
  expect of("{column},a,b").products("title,Barcode", ["Tee,1"]) fails Problem.not_an_option(_)
}
