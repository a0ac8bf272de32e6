import random

const header = "sku,style,price,quantity\n"

test "columns are found in any order and case, and cells are kept as written" {
  sheet = read("\u{feff}Price, SKU ,Color,Quantity,Style\r\n9.50,007,\"Red, dark\",-2,Tee\r\n")
  expect sheet.layout == Layout { sku: 1, style: 4, price: 0, quantity: 3, title: none }
  expect sheet.items.size == 1
  expect sheet.items[0].cells == ["9.50", "007", "Red, dark", "-2", "Tee"]
}

test "columns can have other names, and be separated by semicolons" {
  headings = Headings { sku: "Nr", style: "Modell", price: "Preis", quantity: "Menge" }
  sheet = read("Nr;Modell;Preis;Menge\n1;Hemd;9,50;3\n", headings)
  expect sheet.separator == ';'
  expect sheet.items[0].cells[2] == "9,50"
}

test "the separator is found, though the first line doesn't show it" {
  expect read("\"Vendor\ncode\";sku;style;price;quantity\nV1;A;Tee;1;1\n").separator == ';'
  expect read("\u{feff}\r\nsku;style;price;quantity\r\nA;Tee;1;1\r\n").separator == ';'
  expect read("sku,style,price,quantity,XS|S|M|L|XL|XXL\nA,Tee,1,1,S\n").separator == ','
}

test "titles are in the column that's named, or else in title or name" {
  text = "sku,style,price,quantity,Name,Title,Label\n"
  expect read(text).layout.title == 5
  expect read(text, Headings { title: "label" }).layout.title == 6
  expect read("sku,style,price,quantity,Name\n").layout.title == 4
  expect read(header, Headings { title: "label" }) fails Problem.missing_column("label")
}

test "empty rows and nameless columns are allowed" {
  sheet = read("sku,style,price,quantity,,\n\n,, ,,,\nA,Tee,1,1,,x\n")
  expect sheet.items.map(item => item.number) == [4]
}

test "an empty row above the header is skipped too" {
  expect read(",,,\n{header}A,Tee,1,1\n").items.map(item => item.number) == [3]
}

test "a bad header is refused" {
  expect read("") fails Problem.empty
  expect read("sku,style,price\n") fails Problem.missing_column("quantity")
  expect read("sku,style,price,quantity,Size,size\n") fails Problem.repeated_column("size")
  expect read(header, Headings { style: "sku" }) fails Problem.shared_column
}

test "a bad row is refused" {
  expect read("{header}A,Tee,1\n") fails Problem.wrong_cell_count(2, 3, 4)
  expect read("{header}A,Tee,1,000,1\n") fails Problem.wrong_cell_count(2, 5, 4)
  expect read("{header} ,Tee,1,1\n") fails Problem.blank_sku(2)
  expect read("{header}A,Tee,1,1\nA ,Cap,2,2\n") fails Problem.repeated_sku(3, "A", 2)
  expect read("{header}A,\"Tee,1,1\n") fails csv.ParseError { .. }
}

expect read("{header}a,Tee,1,1\nA,Tee,1,1\n").items.size == 2

const marks: List<csv.Separator> = [',', ';', '\t', '|']

fn pick(edit rng: random.Rng, choices: [Text]) -> Text { choices[rng.below(choices.size)] }

// Returns a header and some items, all of which a list may have.
fn good_table(edit rng: random.Rng) -> List<List<Text>> {
  var cells: List<Text> = ["", " ", "9,50", "12\"", "a\nb"]
  for mark in marks { cells.push("x{Char(mark)}".repeat(7)) }
  var columns: List<Text> = ["sku", "style", "price", "quantity", pick(edit rng, cells)]
  rng.shuffle(edit columns)
  [columns] + List.filled_by(rng.below(4), at => {
    columns.map(name => if name == "sku" { "A{at}" } else { pick(edit rng, cells) })
  })
}

test "a good list is read as it was written, whatever its separator and empty rows" (seed: u64) {
  var rng = random.new(seed)
  table = good_table(edit rng)
  separator = marks[rng.below(marks.size)]
  var writer = csv.Writer.for_programs(separator)
  for cells in table {
    for _ in 0..rng.below(3) {
      writer.write_row(List.filled_by(1 + rng.below(7), _ => pick(edit rng, ["", " "])))
    }

    writer.write_row(cells)
  }

  sheet = read(pick(edit rng, ["", "\u{feff}", "\u{feff}\n"]) + writer.take_text())
  expect sheet.separator == separator
  expect [sheet.columns] + sheet.items.map(item => item.cells) == table
}

test "any gap in a column's name matches a space, but one in a stock code doesn't" {
  gap = each("  ", "\t", "\r\n", "\u{a0}", " \u{2003}")
  text = "\"Stock{gap}code\",style,price,quantity\nA 1,Tee,1,1\n\"A{gap}1\",Tee,1,1\n"
  expect read(text, Headings { sku: "stock code" }).items.size == 2
  expect read("Stock code,style,price,quantity\n", Headings { sku: "stock{gap}code" }).layout.sku
    == 0
  expect read(text, Headings { sku: "stockcode" }) fails Problem.missing_column("stockcode")
  expect read("sku,style,price,quantity,Leg size,\"Leg{gap}size\"\n") fails Problem.repeated_column(
    "Leg{gap}size"
  )
}
