// Runs the whole command, and checks what a shopper would see: each product's title and menus.
import random
import server/scenarios
import ./runs { contents, storefront }
import ./samples { grid }

// Lists jeans with a waist of 30, 32 and 34 in each color and inseam, coded V1, V2 and so on.
fn jeans(colors: List<Text>, inseams: List<Text>) -> Text {
  var list = "sku,style,Vendor SKU,Color,Waist,Inseam,price,quantity\n"
  for at, row in grid([colors, ["30", "32", "34"], inseams]) {
    list.add("J{at + 1},JEAN,V{at + 1},{row},59.00,4\n")
  }

  list
}

const twelve_jeans = jeans(["Black", "Indigo"], ["30", "32"])
const caps = "C1,CAP,N/A,Red,,,14.00,9\nC2,CAP,N/A,Blue,,,14.00,9\n"

test "supplier codes aren't the menu, though another style has none" with scenarios {
  expect storefront(twelve_jeans + caps) == [
    "14 items in 2 styles became 2 products, with 1 compromise.",
    "JEAN: Color, Waist, Inseam",
    "CAP: Color",
  ]
}

test "a style isn't split by its supplier codes" with scenarios {
  expect storefront(twelve_jeans + caps, "--max-variants 8") == [
    "14 items in 2 styles became 3 products, with 3 compromises.",
    "JEAN (Black): Waist, Inseam",
    "JEAN (Indigo): Waist, Inseam",
    "CAP: Color",
  ]
}

test "supplier codes aren't the menu, though some of the style's own are missing" with scenarios {
  expect storefront(twelve_jeans.replace("V11", "N/A").replace("V12", " n/a"))
    == ["12 items in 1 style became 1 product, with 1 compromise.", "JEAN: Color, Waist, Inseam"]
}

test "nine codes in ten are enough, and blanks don't count" with scenarios {
  socks = "S1,SOCK,,Red,,,5.00,9\nS2,SOCK,,Blue,,,5.00,9\n"
  expect storefront(jeans(["Black"], ["30", "32", "34"]) + caps + socks) == [
    "13 items in 3 styles became 3 products, with 1 compromise.",
    "JEAN: Waist, Inseam",
    "CAP: Color",
    "SOCK: Color",
  ]
}

test "eight shades in nine aren't serial numbers" with scenarios {
  list = """
    sku,style,Shade,Family,Depth,Pack,price,quantity
    L1,LIP,Poppy,Red,Light,,12.00,5
    L2,LIP,Garnet,Red,Deep,,12.00,5
    L3,LIP,Petal,Pink,Light,,12.00,5
    L4,LIP,Berry,Pink,Deep,,12.00,5
    L5,LIP,Sand,Brown,Light,,12.00,5
    L6,LIP,Cocoa,Brown,Deep,,12.00,5
    L7,LIP,Peach,Orange,Light,,12.00,5
    L8,LIP,Rust,Orange,Deep,,12.00,5
    B1,BALM,Clear,,,Single,4.00,5
    B2,BALM,Clear,,,Twin,7.00,5
    """
  expect storefront(list)
    == ["10 items in 2 styles became 2 products, with 2 compromises.", "LIP: Shade", "BALM: Pack"]
}

test "supplier codes are the menu if they're preferred" with scenarios {
  expect storefront(twelve_jeans + caps, `--prefer "Vendor SKU"`) == [
    "14 items in 2 styles became 2 products, with 3 compromises.",
    "JEAN: Vendor SKU",
    "CAP: Color",
  ]
}

test "jeans aren't sold by their shipping weight" with scenarios {
  list = """
    sku,style,Weight(g),Waist,Inseam,price,quantity
    J1,JEAN,500,30,30,59.00,4
    J2,JEAN,510,30,32,59.00,4
    J3,JEAN,520,32,30,59.00,4
    J4,JEAN,530,32,32,59.00,4
    C1,CORD,500,30,30,49.00,4
    """
  expect storefront(list)[1..] == ["JEAN: Waist, Inseam", "CORD: "]
}

test "a nameless column that's preferred makes a menu with a name" with scenarios {
  expect storefront("sku,style,price,quantity,\nA,TEE,1,1,S\nB,TEE,1,1,M\n", `--prefer ""`)
    == ["2 items in 1 style became 1 product, with 0 compromises.", "TEE: column 5"]
}

type VariantLimit = Int where 1 <= it <= 30

test "codes change no title or menu where the other attributes are enough" (
  seed: u64,
  max_variants: VariantLimit,
  has_weight: Bool,
) with scenarios {
  var rng = random.new(seed)
  var names: List<Text> = ["Code", "Color", "Waist", if has_weight { "Weight" } else { "Inseam" }]
  rng.shuffle(edit names)

  // At least 18 items get a code of their own, and the rest may share two placeholders.
  var rows = grid([["A", "B"], ["1", "2", "3"], ["4", "5", "6"], ["7", "8"]])
  rng.shuffle(edit rows)
  rows.truncate(18 + rng.below(19))
  placeholders: List<Text> = ["N/A", " n/a", "TBD", ""]
  var list = "sku,price,quantity,style,{names.join(",")}\n"
  for at, row in rows {
    var cells = row.split(',').map(cell => "{cell}")
    code: Text = if at < 18 or rng.below(4) == 0 { "V{at}" } else { placeholders[rng.below(4)] }
    cells.insert(1 + (names.find("Code") else panic("that's a column")), code)
    list.add("{at},1,1,{cells.join(",")}\n")
  }

  // Only the summary differs, since it counts the dropped codes.
  flags = "--max-variants {max_variants}"
  expect storefront(list, flags)[1..] == storefront(list, "{flags} --carry Code")[1..]
}

test "a part with no titles isn't named after another part's item" with scenarios {
  list = """
    sku,style,title,Color,price,quantity
    T1,TEE,Red Tee,Red,19.00,3
    T2,TEE,,Blue,19.00,3
    """
  expect storefront(list, "--max-variants 1")[1..] == ["Red Tee (Red): ", "TEE (Blue): "]
}

test "choosing a color doesn't change a mug's design" with scenarios {
  list = """
    sku,style,title,Color,price,quantity
    M1,MUG,Cat Mug,Red,9.00,4
    M2,MUG,Dog Mug,Red,11.00,4
    M3,MUG,Dog Mug,Blue,11.00,4
    M4,MUG,Cat Mug,Blue,9.00,4
    """
  expect contents(list) == [
    "4 items in 1 style became 2 products, with 2 compromises.",
    "Cat Mug: M1 M4",
    "Dog Mug: M2 M3",
  ]
}

test "a design stays together, whatever values, case and marks its titles have" with scenarios {
  list = """
    sku,style,title,Color,price,quantity
    M1,MUG,Cat Mug - Red,Red,9.00,4
    M2,MUG,Cat Mug - Blue,Blue,9.00,4
    M3,MUG,Dog Mug - Blue,Blue,11.00,4
    M4,MUG,"DOG MUG, Green",Green,11.00,4
    M5,MUG,Fox Mug - Green,Green,12.00,4
    M6,MUG,Fox Mug - Red,Red,12.00,4
    """
  expect contents(list) == [
    "6 items in 1 style became 3 products, with 3 compromises.",
    "Cat Mug: M1 M2",
    "Dog Mug: M3 M4",
    "Fox Mug: M5 M6",
  ]
}

test "a title's own lookalike joins the first product that has room for it" with scenarios {
  list = """
    sku,style,title,Color,Size,price,quantity
    T0,TEE,Tee (old stock),Red,S,9.00,1
    T1,TEE,Tee,Red,S,19.00,4
    T2,TEE,Tee,Red,M,19.00,4
    T3,TEE,Tee,Blue,S,19.00,4
    T4,TEE,Tee,Blue,M,19.00,4
    T5,TEE,Tee,Blue,M,19.00,2
    """
  expect contents(list) == [
    "6 items in 1 style became 2 products, with 3 compromises.",
    "Tee: T0 T5",
    "Tee: T1 T2 T3 T4",
  ]
}

// Some of these share words, and one has none.
const designs: List<Text> = ["Cat Mug", "Dog Mug", "Mug Cat", "Cat & Dog Mug", "Mug", ""]
const title_layouts: List<Text> = ["NAME COLOR", "NAME - COLOR", "COLOR/NAME", "(NAME) [COLOR]!"]

data Mug { sku: Text, design: Text, color: Text }

fn have_lookalikes(mugs: [Mug]) -> Bool { Set.of(mugs.map(mug => mug.color)).size < mugs.size }

test "a design is only parted by its own lookalikes" (seed: u64) with scenarios {
  var rng = random.new(seed)
  color_count = 2 + rng.below(7)
  mugs = List.filled_by(2 + rng.below(12), at => Mug {
    sku: "M{at}",
    design: designs[rng.below(designs.size)],
    color: "Shade {if at < 2 { at } else { rng.below(color_count) }}",
  })

  var list = "sku,style,title,Color,price,quantity\n"
  for mug in mugs {
    layout = title_layouts[rng.below(title_layouts.size)]
    name = if rng.below(2) == 0 { mug.design.upper_ascii() } else { mug.design }
    list.add(
      "{mug.sku},MUG,{layout.replace("NAME", name).replace("COLOR", mug.color)},{mug.color},1,1\n"
    )
  }

  made = runs.run(list).products().map(variants => variants.map(variant => variant.sku()))
  expect (made.size > 1) == have_lookalikes(mugs)
  for _, alike in mugs.group_by(mug => mug.design) {
    expect have_lookalikes(alike) or made.any(skus => alike.all(mug => skus.has(mug.sku)))
  }
}

test "kettlebells are sold by color and weight, and not by their supplier codes" with scenarios {
  list = """
    sku,style,title,Vendor SKU,Color,Weight,price,quantity
    K1,BELL,Kettlebell,V1,Black,8 kg,30.00,4
    K2,BELL,Kettlebell,V2,Black,12 kg,40.00,4
    K3,BELL,Kettlebell,V3,Pink,8 kg,30.00,4
    K4,BELL,Kettlebell,V4,Pink,12 kg,40.00,4
    """
  expect storefront(list)
    == ["4 items in 1 style became 1 product, with 1 compromise.", "Kettlebell: Color, Weight"]
}

test "dumbbells are sold by weight and jeans aren't, though no weight repeats" with scenarios {
  list = """
    sku,style,title,Vendor SKU,Weight,Waist,Inseam,price,quantity
    D1,BELL,Dumbbell,V1,5 kg,,,20.00,4
    D2,BELL,Dumbbell,V2,10 kg,,,35.00,4
    J1,JEAN,Jean,V3,610 g,30,30,59.00,4
    J2,JEAN,Jean,V4,620 g,30,32,59.00,4
    J3,JEAN,Jean,V5,630 g,32,30,59.00,4
    J4,JEAN,Jean,V6,640 g,32,32,59.00,4
    """
  expect storefront(list) == [
    "6 items in 2 styles became 2 products, with 3 compromises.",
    "Dumbbell: Weight",
    "Jean: Waist, Inseam",
  ]
}

test "an option whose values hardly repeat loses to a weight, unless it's preferred"
    with scenarios {
  list = "sku,style,Shade,Weight,price,quantity\nL1,LIP,Poppy,20 g,9,1\nL2,LIP,Sand,21 g,9,1\n"
  expect storefront(list)[1..] == ["LIP: Weight"]
  expect storefront(list, "--prefer Shade")[1..] == ["LIP: Shade"]
}

test "a menu doesn't show Light Blue twice" with scenarios {
  list = """
    sku,style,Color,Size,price,quantity
    T1,HT 10,Light Blue,S,19.00,4
    T2,HT 10,Light  Blue,M,19.00,4
    T3,HT  10,Red,S,19.00,4
    T4,HT\u{a0}10,Red,M,19.00,4
    """
  expect runs.run(list).lines(variants => variants.map(each => each.picks.join("/")).join(", "))
    == [
      "4 items in 1 style became 1 product, with 1 compromise.",
      "HT 10: Light Blue/S, Light Blue/M, Red/S, Red/M",
    ]
}

test "a no-break space makes a lookalike, but no space makes another color" with scenarios {
  list = """
    sku,style,Color,price,quantity
    C1,CAP,Light Blue,14.00,4
    C2,CAP,Light\u{a0}Blue,14.00,2
    C3,CAP,LightBlue,14.00,4
    """
  expect contents(list)
    == ["3 items in 1 style became 2 products, with 1 compromise.", "CAP: C1 C3", "CAP: C2"]
}

test "a part's name doesn't promise a range of waists" with scenarios {
  list = """
    sku,style,title,Waist,price,quantity
    J1,JEAN,Jean,30,59.00,4
    J2,JEAN,Jean,40,59.00,4
    J3,JEAN,Jean,42,59.00,4
    J4,JEAN,Jean,32,59.00,4
    J5,JEAN,Jean,31,59.00,4
    J6,JEAN,Jean,34,59.00,4
    J7,JEAN,Jean,36,59.00,4
    """
  expect runs.run(list, "--max-variants 4").lines(variants => variants[0].handle) == [
    "7 items in 1 style became 2 products, with 1 compromise.",
    "Jean (30, 40 and 2 more): jean-30-40-and-2-more",
    "Jean (31, 34, 36): jean-31-34-36",
  ]
}

const marks = ascii_set(" ,;()")

// Checks a name such as "W30, W40 and 2 more" against the values that its part has.
fn check_name(name: Str, values: Set<Text>) {
  (listed, rest) = name.cut_text(" and ")
  named = listed.split_text(", ").map(value => "{value}")
  more = (rest else "0").trim_suffix(" more").to_int() else panic("the rest are counted")
  expect named.all(value => values.has(value)) and Set.of(named).size == named.size
  expect named.size + more == values.size
}

test "a part's name gives only values that it has, and counts the rest" (
  seed: u64,
  max_variants: VariantLimit,
) with scenarios {
  var rng = random.new(seed)
  waists = List.filled_by(1 + rng.below(12), n => "W{30 + n}")
  var rows = grid([waists, List.filled_by(1 + rng.below(12), n => "L{30 + n}")])
  rng.shuffle(edit rows)
  rows.truncate(1 + rng.below(rows.size))
  var list = "sku,style,price,quantity,Waist,Inseam\n"
  for at, row in rows { list.add("J{at},Jean,1,1,{row}\n") }

  for variants in runs.run(list, "--max-variants {max_variants}").products() {
    title = variants[0].title
    expect (title == "Jean") == (rows.size <= max_variants)
    if title.strip_prefix("Jean (") is some(names) {
      for name in names.trim_suffix(")").split_text("; ") {
        column = if name.starts_with("W") { "Waist" } else { "Inseam" }
        check_name(name, Set.of(variants.map(variant => variant.cell(column))))
      }
    }

    expect variants[0].handle
      == title.lower_ascii().split_in(marks).filter(word => word != "").join("-")
  }
}

test "choosing a waist doesn't change a jean's cut" with scenarios {
  list = """
    sku,style,title,Waist,Inseam,price,quantity
    A1,JEAN,Slim Jean 30/32,30,32,19.00,4
    A2,JEAN,Loose Jean 30/32,30,32,19.00,4
    A3,JEAN,Loose Jean 34/32,34,32,19.00,4
    A4,JEAN,Slim Jean 34/32,34,32,19.00,4
    """
  expect contents(list) == [
    "4 items in 1 style became 2 products, with 2 compromises.",
    "Slim Jean 32: A1 A4",
    "Loose Jean 32: A2 A3",
  ]
}

const size_layouts: List<Text> = [
  "NAME WAIST/INSEAM",
  "NAME INSEAM/WAIST",
  "WAIST/INSEAM NAME",
  "NAME(WAIST/INSEAM)",
  "NAME-WAIST/INSEAM",
  "NAME/WAIST/INSEAM",
  "NAME WAIST / INSEAM",
  "NAME, WAIST, INSEAM",
]

test "each design is one product with its own name, however its sizes are written" (seed: u64)
    with scenarios {
  var rng = random.new(seed)
  layout = size_layouts[each(0..size_layouts.size)]

  // An inseam has at least two digits, so no size is a fraction such as "1/2".
  waists = List.filled_by(2, n => "{1 + n + 2 * rng.below(8)}")
  inseams = List.filled_by(2, n => "{10 + n * (1 + rng.below(200))}")
  var rows = grid([["Slim Jean", "Loose Jean", "501 Jean"], waists, inseams])
  rng.shuffle(edit rows)
  var list = "sku,style,price,quantity,notes,Waist,Inseam,title\n"
  for at, row in rows {
    cells = row.split(',').list()
    title = layout.replace("NAME", cells[0]).replace("WAIST", cells[1]).replace("INSEAM", cells[2])
    list.add("J{at},JEAN,1,1,{row},\"{title}\"\n")
  }

  made = runs.run(list)
  expect made.variants.all(variant => variant.title == variant.cell("notes"))
  expect made.products().size == 3
}
