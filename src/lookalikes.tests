// Tests which items go together when a style has some that no attribute tells apart.
import random
import server/scenarios
import ./runs { contents, storefront }
import ./samples { grid, one_style }

test "lookalikes with no titles go in as few groups as possible" {
  sample = one_style("Size", ["S", "M", "s", "M", "L", "S"])
  var found = List<Lookalikes>()
  groups = separate(sample.list.items, none, sample.ranked, edit found)
  expect groups.map(group => group.map(item => sample.sku(item)).join(" "))
    == ["T1 T2 T5", "T3 T4", "T6"]
  expect found.size == 2
}

test "choosing a color doesn't change a mug's design" with scenarios {
  list = """
    sku,style,title,Color,price,quantity
    M1,MUG,Cat Mug,Red,9.00,4
    M2,MUG,Dog Mug,Red,11.00,4
    M3,MUG,Dog Mug,Blue,11.00,4
    M4,MUG,Cat Mug,Blue,9.00,4
    """
  expect contents(list) == [
    "4 items in 1 style became 2 products, with 2 compromises.",
    "Cat Mug: M1 M4",
    "Dog Mug: M2 M3",
  ]
}

test "a supplier's code that's carried doesn't tell designs apart" with scenarios {
  list = """
    sku,style,title,Vendor SKU,Color,price,quantity
    M1,MUG,Cat Mug,V1,Red,19.00,4
    M2,MUG,Dog Mug,V2,Red,19.00,4
    M3,MUG,Dog Mug,V3,Blue,19.00,4
    M4,MUG,Cat Mug,V4,Blue,19.00,4
    """
  flags = `--carry "Vendor SKU"`
  expect contents(list, flags) == [
    "4 items in 1 style became 2 products, with 2 compromises.",
    "Cat Mug: M1 M4",
    "Dog Mug: M2 M3",
  ]
  expect storefront(list, flags)[1..] == ["Cat Mug: Color", "Dog Mug: Color"]
}

test "a design stays together, whatever values, case and marks its titles have" with scenarios {
  list = """
    sku,style,title,Color,price,quantity
    M1,MUG,Cat Mug - Red,Red,9.00,4
    M2,MUG,Cat Mug - Blue,Blue,9.00,4
    M3,MUG,Dog Mug - Blue,Blue,11.00,4
    M4,MUG,"DOG MUG, Green",Green,11.00,4
    M5,MUG,Fox Mug - Green,Green,12.00,4
    M6,MUG,Fox Mug - Red,Red,12.00,4
    """
  expect contents(list) == [
    "6 items in 1 style became 3 products, with 3 compromises.",
    "Cat Mug: M1 M2",
    "Dog Mug: M3 M4",
    "Fox Mug: M5 M6",
  ]
}

test "a title's own lookalike joins the first product that has room for it" with scenarios {
  list = """
    sku,style,title,Color,Size,price,quantity
    T0,TEE,Tee (old stock),Red,S,9.00,1
    T1,TEE,Tee,Red,S,19.00,4
    T2,TEE,Tee,Red,M,19.00,4
    T3,TEE,Tee,Blue,S,19.00,4
    T4,TEE,Tee,Blue,M,19.00,4
    T5,TEE,Tee,Blue,M,19.00,2
    """
  expect contents(list) == [
    "6 items in 1 style became 2 products, with 3 compromises.",
    "Tee: T0 T5",
    "Tee: T1 T2 T3 T4",
  ]
}

// Some of these share words, and one has none.
const designs: List<Text> = ["Cat Mug", "Dog Mug", "Mug Cat", "Cat & Dog Mug", "Mug", ""]
const title_layouts: List<Text> = ["NAME COLOR", "NAME - COLOR", "COLOR/NAME", "(NAME) [COLOR]!"]

data Mug { sku: Text, design: Text, color: Text }

fn have_lookalikes(mugs: [Mug]) -> Bool { Set.of(mugs.map(mug => mug.color)).size < mugs.size }

test "a design is only parted by its own lookalikes" (seed: u64) with scenarios {
  var rng = random.new(seed)
  color_count = 2 + rng.below(7)
  mugs = List.filled_by(2 + rng.below(12), at => Mug {
    sku: "M{at}",
    design: designs[rng.below(designs.size)],
    color: "Shade {if at < 2 { at } else { rng.below(color_count) }}",
  })

  var list = "sku,style,title,Color,price,quantity\n"
  for mug in mugs {
    layout = title_layouts[rng.below(title_layouts.size)]
    name = if rng.below(2) == 0 { mug.design.upper_ascii() } else { mug.design }
    list.add(
      "{mug.sku},MUG,{layout.replace("NAME", name).replace("COLOR", mug.color)},{mug.color},1,1\n"
    )
  }

  made = runs.run(list).products().map(variants => variants.map(variant => variant.sku()))
  expect (made.size > 1) == have_lookalikes(mugs)
  for _, alike in mugs.group_by(mug => mug.design) {
    expect have_lookalikes(alike) or made.any(skus => alike.all(mug => skus.has(mug.sku)))
  }
}

test "choosing a waist doesn't change a jean's cut" with scenarios {
  list = """
    sku,style,title,Waist,Inseam,price,quantity
    A1,JEAN,Slim Jean 30/32,30,32,19.00,4
    A2,JEAN,Loose Jean 30/32,30,32,19.00,4
    A3,JEAN,Loose Jean 34/32,34,32,19.00,4
    A4,JEAN,Slim Jean 34/32,34,32,19.00,4
    """
  expect contents(list) == [
    "4 items in 1 style became 2 products, with 2 compromises.",
    "Slim Jean 32: A1 A4",
    "Loose Jean 32: A2 A3",
  ]
}

const size_layouts: List<Text> = [
  "NAME WAIST/INSEAM",
  "NAME INSEAM/WAIST",
  "WAIST/INSEAM NAME",
  "NAME(WAIST/INSEAM)",
  "NAME-WAIST/INSEAM",
  "NAME/WAIST/INSEAM",
  "NAME WAIST / INSEAM",
  "NAME, WAIST, INSEAM",
]

test "each design is one product with its own name, however its sizes are written" (seed: u64)
    with scenarios {
  var rng = random.new(seed)
  layout = size_layouts[each(0..size_layouts.size)]

  // An inseam has at least two digits, so no size is a fraction such as "1/2".
  waists = List.filled_by(2, n => "{1 + n + 2 * rng.below(8)}")
  inseams = List.filled_by(2, n => "{10 + n * (1 + rng.below(200))}")
  var rows = grid([["Slim Jean", "Loose Jean", "501 Jean"], waists, inseams])
  rng.shuffle(edit rows)
  var list = "sku,style,price,quantity,notes,Waist,Inseam,title\n"
  for at, row in rows {
    cells = row.split(',').list()
    title = layout.replace("NAME", cells[0]).replace("WAIST", cells[1]).replace("INSEAM", cells[2])
    list.add("J{at},JEAN,1,1,{row},\"{title}\"\n")
  }

  made = runs.run(list)
  expect made.variants.all(variant => variant.title == variant.cell("notes"))
  expect made.products().size == 3
}
