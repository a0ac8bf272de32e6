import random
import server/scenarios
import ./runs { contents, storefront }
import ./samples { grid, one_style }
import ./trials

// Returns a line for each part, with its shares and its size.
fn parts(columns: Str, rows: [Text], max_variants: VariantLimit) -> List<Text> {
  sample = one_style(columns, rows)
  var splits = List<Split>(), order = Order.as_listed()
  fit(sample.list.items, sample.ranked, Limits { max_variants }, edit order, edit splits)
    .map(part => "{part.name()}: {part.items.size}")
}

test "a style that just fits stays whole, and one more item splits it" {
  rows = grid([["Red", "Blue"], ["S", "M"]])
  expect parts("Color,Size", rows, 4) == [": 4"]
  expect parts("Color,Size", rows, 3) == ["Red: 2", "Blue: 2"]
}

test "the split that makes the fewest products wins" {
  rows = grid([["Red", "Blue", "Green"], ["S", "M", "L", "XL"]])
  expect parts("Color,Size", rows, 8) == ["Red, Blue: 8", "Green: 4"]
  expect parts("Color,Size", rows, 6) == ["S, M: 6", "L, XL: 6"]
}

test "a long run of values is named by its first two and a count" {
  expect parts("Size", ["1", "2", "3", "4", "5"], 4) == ["1, 2 and 2 more: 4", "5: 1"]
}

test "a share that's still too large is split again" {
  expect parts("Color,Size", grid([["Red", "Blue"], ["S", "M"]]), 1)
    == ["Red; S: 1", "Red; M: 1", "Blue; S: 1", "Blue; M: 1"]
}

test "a part that's split only once can hide what the others are named by" with scenarios {
  list = """
    sku,style,title,Color,Size,price,quantity
    T1,TEE,Tee,Red,M,19.00,4
    T2,TEE,Tee,Red,S,19.00,4
    T3,TEE,Tee,Blue,S,19.00,4
    """
  flags = "--max-variants 1 --sort"
  expect contents(list, flags) == [
    "3 items in 1 style became 3 products, with 3 compromises.",
    "Tee (Red; S): T2",
    "Tee (Red; M): T1",
    "Tee (Blue): T3",
  ]
  expect runs.run(list, flags).report.lines().last_items(2)
    == ["  Product tee-blue: 1 variant", `    Hid Size, which is always "S" here.`]
}

test "a part with no titles isn't named after another part's item" with scenarios {
  list = """
    sku,style,title,Color,price,quantity
    T1,TEE,Red Tee,Red,19.00,3
    T2,TEE,,Blue,19.00,3
    """
  expect storefront(list, "--max-variants 1")[1..] == ["Red Tee (Red): ", "TEE (Blue): "]
}

test "a part's name doesn't promise a range of waists" with scenarios {
  list = """
    sku,style,title,Waist,price,quantity
    J1,JEAN,Jean,30,59.00,4
    J2,JEAN,Jean,40,59.00,4
    J3,JEAN,Jean,42,59.00,4
    J4,JEAN,Jean,32,59.00,4
    J5,JEAN,Jean,31,59.00,4
    J6,JEAN,Jean,34,59.00,4
    J7,JEAN,Jean,36,59.00,4
    """
  expect runs.run(list, "--max-variants 4").lines(variants => variants[0].handle) == [
    "7 items in 1 style became 2 products, with 1 compromise.",
    "Jean (30, 40 and 2 more): jean-30-40-and-2-more",
    "Jean (31, 34, 36): jean-31-34-36",
  ]
}

const marks = ascii_set(" ,;()")

// Checks a name such as "W30, W40 and 2 more" against the values that its part has.
fn check_name(name: Str, values: Set<Text>) {
  (listed, rest) = name.cut_text(" and ")
  named = listed.split_text(", ").map(value => "{value}")
  more = (rest else "0").trim_suffix(" more").to_int() else panic("the rest are counted")
  expect named.all(value => values.has(value)) and Set.of(named).size == named.size
  expect named.size + more == values.size
}

test "a part's name gives only values that it has, and counts the rest" (
  seed: u64,
  max_variants: trials.VariantLimit,
) with scenarios {
  var rng = random.new(seed)
  waists = List.filled_by(1 + rng.below(12), n => "W{30 + n}")
  var rows = grid([waists, List.filled_by(1 + rng.below(12), n => "L{30 + n}")])
  rng.shuffle(edit rows)
  rows.truncate(1 + rng.below(rows.size))
  var list = "sku,style,price,quantity,Waist,Inseam\n"
  for at, row in rows { list.add("J{at},Jean,1,1,{row}\n") }

  for variants in runs.run(list, "--max-variants {max_variants}").products() {
    title = variants[0].title
    expect (title == "Jean") == (rows.size <= max_variants)
    if title.strip_prefix("Jean (") is some(names) {
      for name in names.trim_suffix(")").split_text("; ") {
        column = if name.starts_with("W") { "Waist" } else { "Inseam" }
        check_name(name, Set.of(variants.map(variant => variant.cell(column))))
      }
    }

    expect variants[0].handle
      == title.lower_ascii().split_in(marks).filter(word => word != "").join("-")
  }
}
