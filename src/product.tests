import ./samples { one_style }

fn tee(columns: Str, rows: [Text], limits: Limits = Limits {}) -> Product {
  sample = one_style(columns, rows)
  var order = Order.as_listed()
  build("tee", "Tee", sample.list.items, [], sample.ranked, limits, edit order)
}

test "each item becomes a variant with its own values" {
  product = tee("Color,Size,Hex", ["Red,S,f00", "Red,M,f00", "Blue,S,00f"])
  expect product.variants.map(variant => [variant.item.cells[0]] + variant.values)
    == [["T1", "Red", "S"], ["T2", "Red", "M"], ["T3", "Blue", "S"]]
  expect product.compromises
    == [:dropped(Dropped { name: "Hex", follows_from: ["Color"] }), :gaps(3, 4)]
}

test "a single item needs no options" {
  product = tee("Color", ["Red"])
  expect product.options.is_empty() and product.compromises.is_empty()
}

test "combining, blanks, other spellings and clashes are all noted" {
  rows: List<Text> = ["Red,", "RED,Not specified", "RED,M", "Blue,"]
  expect tee("Color,Size", rows, Limits { max_options: 1 }).compromises == [
    :combined(["Color", "Size"]),
    :respelled("Color", "RED", "Red"),
    :blank("Size", 2),
    :renamed(Renamed { wanted: "Red / Not specified", given: "Red / Not specified (2)" }),
  ]
}
