import ./samples { grid, one_style }

// Returns a line for each piece, with its shares and its size.
fn pieces(columns: Str, rows: [Text], max_variants: VariantLimit) -> List<Text> {
  sample = one_style(columns, rows)
  var splits = List<Split>(), order = Order.as_listed()
  fit(sample.list.items, sample.ranked, Limits { max_variants }, edit order, [], edit splits)
    .map(piece => "{piece.name()}: {piece.items.size}")
}

test "a style that just fits stays whole, and one more item splits it" {
  rows = grid([["Red", "Blue"], ["S", "M"]])
  expect pieces("Color,Size", rows, 4) == [": 4"]
  expect pieces("Color,Size", rows, 3) == ["Red: 2", "Blue: 2"]
}

test "the split that makes the fewest products wins" {
  rows = grid([["Red", "Blue", "Green"], ["S", "M", "L", "XL"]])
  expect pieces("Color,Size", rows, 8) == ["Red, Blue: 8", "Green: 4"]
  expect pieces("Color,Size", rows, 6) == ["S, M: 6", "L, XL: 6"]
}

test "a long run of values is named by its first two and a count" {
  expect pieces("Size", ["1", "2", "3", "4", "5"], 4) == ["1, 2 and 2 more: 4", "5: 1"]
}

test "a share that's still too large is split again" {
  expect pieces("Color,Size", grid([["Red", "Blue"], ["S", "M"]]), 1)
    == ["Red; S: 1", "Red; M: 1", "Blue; S: 1", "Blue; M: 1"]
}

test "lookalikes with no titles go in as few groups as possible" {
  sample = one_style("Size", ["S", "M", "s", "M", "L", "S"])
  var splits = List<Split>()
  groups = separate_lookalikes(sample.list.items, none, sample.ranked, edit splits)
  expect groups.map(group => group.map(item => sample.sku(item)).join(" "))
    == ["T1 T2 T5", "T3 T4", "T6"]
  expect splits.size == 2
}
