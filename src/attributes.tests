import ./samples { one_style }

const text = """
  sku,style,price,quantity,Serial,Weight (g),Plug,Title,Image_URL,Size,,Color,Volts
  A,Lamp,1,1,x1,200,EU,Lamp,a.png,S,,Red,230
  B,Lamp,1,1,x2,200,EU,Lamp,b.png,M,,Red,230
  """

fn names(wishes: Wishes) -> List<Text> {
  ranked(sheet.read(text), wishes).map(attribute => attribute.name)
}

test "familiar attributes come first, and details aren't attributes" {
  expect names(Wishes {}) == ["Color", "Size", "Plug", "Volts", "Weight (g)", "Serial"]
}

test "the user's wishes override that" {
  expect names(Wishes { prefer: ["volts", "title"], carry: ["color", "serial"] })
    == ["Volts", "Title", "Size", "Plug", "Weight (g)"]
}

test "wishes that can't be met are refused" {
  expect names(Wishes { carry: ["Hue"] }) fails sheet.Problem.missing_column("Hue")
  expect names(Wishes { prefer: ["price"] }) fails Conflict.required("price")
  expect names(Wishes { prefer: ["plug"], carry: ["PLUG"] }) fails Conflict.carried("Plug")
}

test "a column ranks last just when nine in ten of its values are on one item" {
  single = each(0..32)
  repeated = each(1..4)
  var cells: List<Text> = List.filled_by(single, n => "V{n}")
  for n in 0..repeated { cells.append(["é{n}", " É{n} "]) }
  cells.grow_by(each(0, 50), "é0")
  cells.grow_by(each(0, 1, 2), " ")

  rows = cells.map(cell => "{cell},{cell},{cell}")
  sample = one_style("Code,Finish,Wanted", rows, Wishes { prefer: ["Wanted"] })
  expect sample.ranked.map(attribute => attribute.rank.tier)
    == [:preferred, :familiar, if single >= 9 * repeated { :serial_number } else { :ordinary }]
}

fn tier_of(heading: Str, cells: List<Text> = ["5", "5"]) -> Tier {
  one_style("\"{heading.replace("\"", "\"\"")}\"", cells).ranked[0].rank.tier
}

test "a column is a weight just when it has that word, whatever marks are around it" {
  word = each("Weight", "GRAMS")
  for mark in ` _-()[]<>/\.,:;#*"（–`.chars {
    for heading in ["{word}{mark}", "{word}{mark}kg", "Net{mark}{word}"] {
      expect (heading, tier_of(heading)) == (heading, :weight)
    }

    expect tier_of("Light{word}{mark}") == :ordinary and tier_of("{mark}{word}ed") == :ordinary
  }
}

test "a weight is a weight even if all its values differ" {
  expect tier_of("Weight", ["5", "6"]) == :weight and tier_of("Mass", ["5", "6"]) == :serial_number
}

test "a detail and a repeated value are known whatever their gaps" {
  gap = each("  ", "\t", "\n", "\u{a0}")
  expect one_style("\"Sale{gap}price\"", ["5"]).ranked.is_empty()
  expect tier_of("Shade", ["Sky Blue", "\"Sky{gap}Blue\""]) == :ordinary
}
