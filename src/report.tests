import ./limits { Limits }
import ./samples

fn report_on(text: Str, limits: Limits = Limits {}) -> Text {
  sample = samples.read(text)
  write(sample.regroup(limits), sample.list, sample.ranked)
}

test "the report has each compromise, and leaves out the styles that needed none" {
  text = """
    sku,style,price,quantity,Color,Size,Hex,Barcode,
    T1,Tee,1,1,Red,S,f00,1,
    T2,Tee,1,1,RED,,f00,2,
    T3,Tee,1,1,Blue,S,00f,3,
    T4,Tee,1,1,Blue,S,00f,4,
    T5,Tee,1,1,Green,S,0f0,5,
    C1,Cap,1,1,Red,S,f00,6,
    """
  expect report_on(text, Limits { max_options: 1, max_variants: 3 }) == """
    6 items in 2 styles became 4 products, with 8 compromises.
    A product may have 1 option and 3 variants.
    Copied, but never an option: Barcode, column 9.

    Style Tee
      Separated T3, T4, since no attribute tells them apart.
      Split 4 items by Color into "Red, Blue", "Green", since they're too many.
      Product tee-red-blue: 3 variants by Color / Size (3)
        Dropped Hex, which follows from Color.
        Combined Color and Size into one option.
        Showed the Color "RED" as "Red".
        Showed a blank Size as "Not specified" for 1 item.
      Product tee-green: 1 variant
        Hid Size, which is always "S" here.
        Hid Hex, which is always "0f0" here.
      Product tee: 1 variant

    """
}

test "a second split says which share it divides" {
  text = "sku,style,price,quantity,Color,Size\n1,T,1,1,Red,S\n2,T,1,1,Red,M\n3,T,1,1,Blue,S\n"
  expect report_on(text, Limits { max_variants: 1 }).lines()[4..6] == [
    `  Split 3 items by Color into "Red", "Blue", since they're too many.`,
    `  Split 2 items in "Red" by Size into "S", "M", since they're too many.`,
  ]
}

test "gaps and clashing labels are reported, and a cell can't break a line" {
  text = """
    sku,style,price,quantity,Color,Size
    1,"A\nB",1,1,Red,Not specified
    2,"A\nB",1,1,Red,
    3,"A\nB",1,1,Blue,
    """
  expect report_on(text).lines()[3..] == [
    "Style A\u{fffd}B",
    "  Product a-b: 3 variants by Color (2), Size (2)",
    "    Showed a blank Size as \"Not specified\" for 2 items.",
    "    Listed only 3 of the menus' 4 combinations, since the rest aren't in the list.",
    "    Renamed \"Not specified\" to \"Not specified (2)\", since it was taken.",
  ]
}

test "a label that clashes in two menus is two compromises" {
  rows = samples.grid([["Not specified", ""], ["Not specified", ""]])
  report = report_on(samples.one_style_csv("Color,Size", rows))
  expect report.count(`Renamed "Not specified" to "Not specified (2)"`) == 2
}

expect report_on("sku,style,price,quantity").starts_with("0 items in 0 styles became 0 products")

test "a value with another gap is shown as it was first spelled, and that's reported" {
  text = """
    sku,style,price,quantity,Color,Size
    1,A  B,1,1,Light  Blue,S
    2,A B,1,1,Light Blue,M
    3,A B,1,1,Red,M
    """
  expect report_on(text).lines()[3..6] == [
    "Style A  B",
    "  Product a-b: 3 variants by Color (2), Size (2)",
    `    Showed the Color "Light Blue" as "Light  Blue".`,
  ]
}

test "a split that hides an attribute says so under each part" {
  text = """
    sku,style,title,Color,Material,Size,price,quantity
    A1,SCARF,Scarf,Red,Wool,S,19.00,4
    A2,SCARF,Scarf,Red,Wool,M,19.00,4
    A3,SCARF,Scarf,Blue,Silk,S,19.00,4
    A4,SCARF,Scarf,Blue,Silk,M,19.00,4
    """
  expect report_on(text, Limits { max_variants: 2 }) == """
    4 items in 1 style became 2 products, with 3 compromises.
    A product may have 3 options and 2 variants.
    Copied, but never an option: title.

    Style SCARF
      Split 4 items by Color into "Red", "Blue", since they're too many.
      Product scarf-red: 2 variants by Size (2)
        Hid Material, which is always "Wool" here.
      Product scarf-blue: 2 variants by Size (2)
        Hid Material, which is always "Silk" here.

    """
}

test "a value that's blank throughout a part isn't said to be hidden" {
  text = """
    sku,style,title,Color,Size,Lining,price,quantity
    A1,BOOT,Boot,Red,36,Fur,19.00,4
    A2,BOOT,Boot,Red,37,Fur,19.00,4
    A3,BOOT,Boot,Blue,36,Fur,19.00,4
    A4,BOOT,Boot,Blue,37,Fur,19.00,4
    A5,BOOT,Boot,Pink,36,,19.00,4
    """
  expect report_on(text, Limits { max_variants: 4 }) == """
    5 items in 1 style became 2 products, with 3 compromises.
    A product may have 3 options and 4 variants.
    Copied, but never an option: title.

    Style BOOT
      Split 5 items by Color into "Red, Blue", "Pink", since they're too many.
      Product boot-red-blue: 4 variants by Color (2), Size (2)
        Hid Lining, which is always "Fur" here.
      Product boot-pink: 1 variant
        Hid Size, which is always "36" here.

    """
}
