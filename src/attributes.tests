import random
import server/scenarios
import ./runs { storefront }
import ./samples { grid, one_style }
import ./trials { VariantLimit }

const text = """
  sku,style,price,quantity,Serial,Weight (g),Plug,Title,Image_URL,Size,,Color,Volts
  A,Lamp,1,1,x1,200,EU,Lamp,a.png,S,,Red,230
  B,Lamp,1,1,x2,200,EU,Lamp,b.png,M,,Red,230
  """

fn names(wishes: Wishes) -> List<Text> {
  ranked(sheet.read(text), wishes).map(attribute => attribute.name)
}

test "familiar attributes come first, and details aren't attributes" {
  expect names(Wishes {}) == ["Color", "Size", "Plug", "Volts", "Weight (g)", "Serial"]
}

test "the user's wishes override that" {
  expect names(Wishes { prefer: ["volts", "title"], carry: ["color", "serial"] })
    == ["Volts", "Title", "Size", "Plug", "Weight (g)"]
}

test "wishes that can't be met are refused" {
  expect names(Wishes { carry: ["Hue"] }) fails sheet.Problem.missing_column("Hue")
  expect names(Wishes { prefer: ["price"] }) fails Conflict.required("price")
  expect names(Wishes { prefer: ["plug"], carry: ["PLUG"] }) fails Conflict.carried("Plug")
}

test "a column ranks last just when nine in ten of its values are on one item" {
  single = each(0..32)
  repeated = each(1..4)
  var cells: List<Text> = List.filled_by(single, n => "V{n}")
  for n in 0..repeated { cells.append(["é{n}", " É{n} "]) }
  cells.grow_by(each(0, 50), "é0")
  cells.grow_by(each(0, 1, 2), " ")

  rows = cells.map(cell => "{cell},{cell},{cell}")
  sample = one_style("Code,Finish,Wanted", rows, Wishes { prefer: ["Wanted"] })
  expect sample.ranked.map(attribute => attribute.rank.tier)
    == [:preferred, :familiar, if single >= 9 * repeated { :serial_number } else { :ordinary }]
}

fn tier_of(heading: Str, cells: List<Text> = ["5", "5"]) -> Tier {
  one_style("\"{heading.replace("\"", "\"\"")}\"", cells).ranked[0].rank.tier
}

test "a column is a weight just when it has that word, whatever marks are around it" {
  word = each("Weight", "GRAMS")
  for mark in ` _-()[]<>/\.,:;#*"（–`.chars {
    for heading in ["{word}{mark}", "{word}{mark}kg", "Net{mark}{word}"] {
      expect (heading, tier_of(heading)) == (heading, :weight)
    }

    expect tier_of("Light{word}{mark}") == :ordinary and tier_of("{mark}{word}ed") == :ordinary
  }
}

test "a weight is a weight even if all its values differ" {
  expect tier_of("Weight", ["5", "6"]) == :weight and tier_of("Mass", ["5", "6"]) == :serial_number
}

test "a detail and a repeated value are known whatever their gaps" {
  gap = each("  ", "\t", "\n", "\u{a0}")
  expect one_style("\"Sale{gap}price\"", ["5"]).ranked.is_empty()
  expect tier_of("Shade", ["Sky Blue", "\"Sky{gap}Blue\""]) == :ordinary
}

// Lists jeans with a waist of 30, 32 and 34 in each color and inseam, coded V1, V2 and so on.
fn jeans(colors: List<Text>, inseams: List<Text>) -> Text {
  var list = "sku,style,Vendor SKU,Color,Waist,Inseam,price,quantity\n"
  for at, row in grid([colors, ["30", "32", "34"], inseams]) {
    list.add("J{at + 1},JEAN,V{at + 1},{row},59.00,4\n")
  }

  list
}

const twelve_jeans = jeans(["Black", "Indigo"], ["30", "32"])
const caps = "C1,CAP,N/A,Red,,,14.00,9\nC2,CAP,N/A,Blue,,,14.00,9\n"

test "supplier codes aren't the menu, though another style has none" with scenarios {
  expect storefront(twelve_jeans + caps) == [
    "14 items in 2 styles became 2 products, with 1 compromise.",
    "JEAN: Color, Waist, Inseam",
    "CAP: Color",
  ]
}

test "a style isn't split by its supplier codes" with scenarios {
  expect storefront(twelve_jeans + caps, "--max-variants 8") == [
    "14 items in 2 styles became 3 products, with 3 compromises.",
    "JEAN (Black): Waist, Inseam",
    "JEAN (Indigo): Waist, Inseam",
    "CAP: Color",
  ]
}

test "supplier codes aren't the menu, though some of the style's own are missing" with scenarios {
  expect storefront(twelve_jeans.replace("V11", "N/A").replace("V12", " n/a"))
    == ["12 items in 1 style became 1 product, with 1 compromise.", "JEAN: Color, Waist, Inseam"]
}

test "nine codes in ten are enough, and blanks don't count" with scenarios {
  socks = "S1,SOCK,,Red,,,5.00,9\nS2,SOCK,,Blue,,,5.00,9\n"
  expect storefront(jeans(["Black"], ["30", "32", "34"]) + caps + socks) == [
    "13 items in 3 styles became 3 products, with 1 compromise.",
    "JEAN: Waist, Inseam",
    "CAP: Color",
    "SOCK: Color",
  ]
}

test "eight shades in nine aren't serial numbers" with scenarios {
  list = """
    sku,style,Shade,Family,Depth,Pack,price,quantity
    L1,LIP,Poppy,Red,Light,,12.00,5
    L2,LIP,Garnet,Red,Deep,,12.00,5
    L3,LIP,Petal,Pink,Light,,12.00,5
    L4,LIP,Berry,Pink,Deep,,12.00,5
    L5,LIP,Sand,Brown,Light,,12.00,5
    L6,LIP,Cocoa,Brown,Deep,,12.00,5
    L7,LIP,Peach,Orange,Light,,12.00,5
    L8,LIP,Rust,Orange,Deep,,12.00,5
    B1,BALM,Clear,,,Single,4.00,5
    B2,BALM,Clear,,,Twin,7.00,5
    """
  expect storefront(list)
    == ["10 items in 2 styles became 2 products, with 2 compromises.", "LIP: Shade", "BALM: Pack"]
}

test "supplier codes are the menu if they're preferred" with scenarios {
  expect storefront(twelve_jeans + caps, `--prefer "Vendor SKU"`) == [
    "14 items in 2 styles became 2 products, with 3 compromises.",
    "JEAN: Vendor SKU",
    "CAP: Color",
  ]
}

test "codes change no title or menu where the other attributes are enough" (
  seed: u64,
  max_variants: VariantLimit,
  has_weight: Bool,
) with scenarios {
  var rng = random.new(seed)
  var names: List<Text> = ["Code", "Color", "Waist", if has_weight { "Weight" } else { "Inseam" }]
  rng.shuffle(edit names)

  // At least 18 items get a code of their own, and the rest may share two placeholders.
  var rows = grid([["A", "B"], ["1", "2", "3"], ["4", "5", "6"], ["7", "8"]])
  rng.shuffle(edit rows)
  rows.truncate(18 + rng.below(19))
  placeholders: List<Text> = ["N/A", " n/a", "TBD", ""]
  var list = "sku,price,quantity,style,{names.join(",")}\n"
  for at, row in rows {
    var cells = row.split(',').map(cell => "{cell}")
    code: Text = if at < 18 or rng.below(4) == 0 { "V{at}" } else { placeholders[rng.below(4)] }
    cells.insert(1 + (names.find("Code") else panic("that's a column")), code)
    list.add("{at},1,1,{cells.join(",")}\n")
  }

  // Only the summary differs, since it counts the dropped codes.
  flags = "--max-variants {max_variants}"
  expect storefront(list, flags)[1..] == storefront(list, "{flags} --carry Code")[1..]
}

test "jeans aren't sold by their shipping weight" with scenarios {
  list = """
    sku,style,Weight(g),Waist,Inseam,price,quantity
    J1,JEAN,500,30,30,59.00,4
    J2,JEAN,510,30,32,59.00,4
    J3,JEAN,520,32,30,59.00,4
    J4,JEAN,530,32,32,59.00,4
    C1,CORD,500,30,30,49.00,4
    """
  expect storefront(list)[1..] == ["JEAN: Waist, Inseam", "CORD: "]
}

test "kettlebells are sold by color and weight, and not by their supplier codes" with scenarios {
  list = """
    sku,style,title,Vendor SKU,Color,Weight,price,quantity
    K1,BELL,Kettlebell,V1,Black,8 kg,30.00,4
    K2,BELL,Kettlebell,V2,Black,12 kg,40.00,4
    K3,BELL,Kettlebell,V3,Pink,8 kg,30.00,4
    K4,BELL,Kettlebell,V4,Pink,12 kg,40.00,4
    """
  expect storefront(list)
    == ["4 items in 1 style became 1 product, with 1 compromise.", "Kettlebell: Color, Weight"]
}

test "dumbbells are sold by weight and jeans aren't, though no weight repeats" with scenarios {
  list = """
    sku,style,title,Vendor SKU,Weight,Waist,Inseam,price,quantity
    D1,BELL,Dumbbell,V1,5 kg,,,20.00,4
    D2,BELL,Dumbbell,V2,10 kg,,,35.00,4
    J1,JEAN,Jean,V3,610 g,30,30,59.00,4
    J2,JEAN,Jean,V4,620 g,30,32,59.00,4
    J3,JEAN,Jean,V5,630 g,32,30,59.00,4
    J4,JEAN,Jean,V6,640 g,32,32,59.00,4
    """
  expect storefront(list) == [
    "6 items in 2 styles became 2 products, with 3 compromises.",
    "Dumbbell: Weight",
    "Jean: Waist, Inseam",
  ]
}

test "an option whose values hardly repeat loses to a weight, unless it's preferred"
    with scenarios {
  list = "sku,style,Shade,Weight,price,quantity\nL1,LIP,Poppy,20 g,9,1\nL2,LIP,Sand,21 g,9,1\n"
  expect storefront(list)[1..] == ["LIP: Weight"]
  expect storefront(list, "--prefer Shade")[1..] == ["LIP: Shade"]
}

test "a nameless column that's preferred makes a menu with a name" with scenarios {
  expect storefront("sku,style,price,quantity,\nA,TEE,1,1,S\nB,TEE,1,1,M\n", `--prefer ""`)
    == ["2 items in 1 style became 1 product, with 0 compromises.", "TEE: column 5"]
}
