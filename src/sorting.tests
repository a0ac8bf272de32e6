// Runs the whole command with --sort or --values, and checks the order of its rows and menus.
import server/scenarios
import ./runs { Variant, values_header }

// Returns the summary, and then each product's title and rows. The list is given without its prices
// and quantities.
fn catalog_of(list: Str, flags: Str, values: Str = "") -> List<Text> {
  lines = list.lines()
  priced = ["{lines[0]},price,quantity"] + lines[1..].map(line => "{line},19.00,4")
  runs.run(priced.join("\n"), flags, values_header + values)
    .lines(variants => variants.map(variant => describe(variant)).join(", "))
}

// Gives the stock code, and the position and value that it has in each menu.
fn describe(variant: Variant) -> Text {
  picks = List.filled_by(variant.picks.size, n => " {variant.positions[n]}={variant.picks[n]}")
  variant.sku() + picks.join("")
}

const tees = """
  sku,style,Color,Size
  T1,TEE,Red,L
  T2,TEE,Red,M
  T3,TEE,Blue,L
  T4,TEE,Blue,M
  T5,TEE,Blue,S
  T6,TEE,Blue,2XL
  """

test "positions give the order of the sizes, though the first color lacks some" with scenarios {
  expect catalog_of(tees, "--sort") == [
    "6 items in 1 style became 1 product, with 1 compromise.",
    "TEE: T2 1=Red 2=M, T1 1=Red 3=L, T5 2=Blue 1=S, T4 2=Blue 2=M, T3 2=Blue 3=L, T6 2=Blue 4=2XL",
  ]
}

test "a combined menu goes by its first attribute, and then its next" with scenarios {
  list = "sku,style,Size,Color\nA,T,M,Red\nB,T,S,Blue\nC,T,M,Blue\nD,T,S,Red"
  expect catalog_of(list, "--sort --max-options 1")[1..]
    == ["T: D 1=S / Red, B 2=S / Blue, A 3=M / Red, C 4=M / Blue"]
}

test "numbers of one unit are sorted, other values aren't, and a blank is last" with scenarios {
  list = """
    sku,style,Size,Width
    S1,SHAM,1000 ML,
    S2,SHAM,,
    S3,SHAM,250ml,
    S4,SHAM,500 ml,
    O1,OIL,500 ml,
    O2,OIL,1 l,
    B1,BOOT,10,
    B2,BOOT,8.5,
    B3,BOOT,8,
    W1,CLOG,,N
    W2,CLOG,,M
    W3,CLOG,,W
    """
  expect catalog_of(list, "--sort") == [
    "12 items in 4 styles became 4 products, with 1 compromise.",
    "SHAM: S3 1=250ml, S4 2=500 ml, S1 3=1000 ML, S2 4=Not specified",
    "OIL: O1 1=500 ml, O2 2=1 l",
    "BOOT: B3 1=8, B2 2=8.5, B1 3=10",
    "CLOG: W1 1=N, W2 2=M, W3 3=W",
  ]
}

test "sorting changes no spelling, title or number on a label" with scenarios {
  list = """
    sku,style,title,Color,Size
    A,T,TEE,RED,
    B,T,Tee,Red,Not specified
    C,T,Tee,Blue,
    """
  expect catalog_of(list, "--sort")[1..]
    == ["TEE: B 1=RED 1=Not specified (2), A 1=RED 2=Not specified, C 2=Blue 2=Not specified"]
}

test "a product of lookalikes has its style's order, and not one of its own" with scenarios {
  list = "sku,style,Size\nA,T,L\nB,T,Tall\nC,T,S\nD,T,S\nE,T,L"
  expect catalog_of(list, "--sort")[1..] == ["T: A 1=L, B 2=Tall, C 3=S", "T: E 1=L, D 2=S"]
}

test "a split fills and names its parts in order" with scenarios {
  list = """
    sku,style,title,Waist
    J1,JEAN,Jean,30
    J2,JEAN,Jean,40
    J3,JEAN,Jean,42
    J4,JEAN,Jean,32
    J5,JEAN,Jean,31
    J6,JEAN,Jean,34
    J7,JEAN,Jean,36
    """
  expect catalog_of(list, "--sort --max-variants 4") == [
    "7 items in 1 style became 2 products, with 1 compromise.",
    "Jean (30, 31 and 2 more): J1 1=30, J5 2=31, J4 3=32, J6 4=34",
    "Jean (36, 40, 42): J7 1=36, J2 2=40, J3 3=42",
  ]
}

test "the parts are in order too, whichever has the first item" with scenarios {
  list = "sku,style,Size\nA,T,\nB,T,L\nC,T,M\nD,T,XL\nE,T,S"
  expect catalog_of(list, "--sort --max-variants 2")[1..]
    == ["T (S, M): E 1=S, C 2=M", "T (L, XL): B 1=L, D 2=XL", "T (Not specified): A"]
}

test "each part has its style's order, and not one of its own" with scenarios {
  list = "sku,style,Color,Size\nA,T,Red,L\nB,T,Red,Tall\nC,T,Red,S\nD,T,Blue,S\nE,T,Blue,L"
  expect catalog_of(list, "--sort --max-variants 3")[1..]
    == ["T (Red): A 1=L, B 2=Tall, C 3=S", "T (Blue): E 1=L, D 2=S"]
}

test "a values file gives the shop's own words and order" with scenarios {
  list = """
    sku,style,title,Color,Size
    T1,TEE,Tee Red M,Red,M
    T2,TEE,Tee Red Sm,Red,Sm
    T3,TEE,Tee Blue Small,Blue,Small
    T4,TEE,Tee Blue Md,Blue,Md
    """
  values = "Size,Sm,S\nsize,SMALL,s\nSize,Md,M\nSize,Lg,L\nColor,Blue,\n"
  expect catalog_of(list, "--values values.csv", values) == [
    "4 items in 1 style became 1 product, with 3 compromises.",
    "Tee: T3 1=Blue 1=S, T4 1=Blue 2=M, T2 2=Red 1=S, T1 2=Red 2=M",
  ]
}

const caps = "sku,style,Color\nC1,CAP,Grey\nC2,CAP,Gray\nC3,CAP,Red"

test "values that are shown alike make lookalikes" with scenarios {
  expect catalog_of(caps, "--values values.csv", "Color,Grey,Gray\n") == [
    "3 items in 1 style became 2 products, with 2 compromises.",
    "CAP: C1 1=Gray, C3 2=Red",
    "CAP: C2",
  ]
}

test "a split's parts are named in the shop's own words and order" with scenarios {
  expect catalog_of(
    caps,
    "--values values.csv --max-variants 1",
    "Color,Red,\nColor,Grey,Gray",
  )[1..] == ["CAP (Red): C3", "CAP (Gray): C1", "CAP: C2"]
}
