import server/scenarios
import ./runs
import ./samples { grid, one_style }

// Returns a line for each option.
fn shown(columns: Str, rows: [Text], limits: Limits = Limits {}) -> List<Text> {
  sample = one_style(columns, rows)
  choice = varying.choose(sample.list.items, sample.ranked)
  var changes = Changes {}
  options(arrange(choice.kept, limits), sample.list.items, limits.max_length, edit changes)
    .map(option => "{option.name}: {option.labels.join(", ")}")
}

test "menus and their values keep the file's order and its first spelling" {
  expect shown("Size,Color", ["S, Red", "M,red", "s,Blue", ",Blue"])
    == ["Size: S, M, Not specified", "Color: Red, Blue"]
}

test "the shortest menus are combined, and in a tie the less familiar ones" {
  rows = grid([["Red", "Blue"], ["S", "M", "L"], ["Slim", "Wide"], ["Zip", "Tie"]])
  expect shown("Color,Size,Fit,Closure", rows) == [
    "Color: Red, Blue",
    "Size: S, M, L",
    "Fit / Closure: Slim / Zip, Slim / Tie, Wide / Zip, Wide / Tie",
  ]
}

test "a combined menu has only what was sold" {
  expect shown("Color,Size", ["Red,S", "Red,M", "Blue,S"], Limits { max_options: 1 })
    == ["Color / Size: Red / S, Red / M, Blue / S"]
}

test "labels and names that would look the same are numbered" {
  expect shown("X,Y", ["a / b,c", "a,B / c", "a,c"], Limits { max_options: 1 })
    == ["X / Y: a / b / c, a / B / c (2), a / c"]
  expect shown("Size", ["not specified", ""]) == ["Size: not specified, Not specified (2)"]

  rows = grid([["1", "2"], ["1", "2"], ["1", "2"]])
  expect shown("X / Y,X,Y", rows, Limits { max_options: 2 }).map(line => line.cut(':').0)
    == ["X / Y", "X / Y (2)"]
}

test "a numbered label isn't another item's real value" {
  expect shown("Size", ["Not specified", "", "Not specified (2)"])
    == ["Size: Not specified, Not specified (3), Not specified (2)"]
}

test "without gaps, only the menus that have them are combined" {
  rows = grid([["Red,S", "Red,M", "Blue,S"], ["Slim", "Wide"]])
  expect shown("Color,Size,Fit", rows, Limits { no_gaps: true })
    == ["Color / Size: Red / S, Red / M, Blue / S", "Fit: Slim, Wide"]
}

test "a gap that takes three menus to see is closed too" {
  rows = grid([["1", "2"], ["1", "2"], ["1", "2"]])
  expect shown("X,Y,Z", rows, Limits { no_gaps: true }).size == 3
  expect shown("X,Y,Z", rows[1..], Limits { no_gaps: true }).size == 1
}

test "without gaps, the catalog offers only the pairs that were sold" with scenarios {
  list = """
    sku,style,Color,Size,price,quantity
    T1,TEE,Red,S,19.00,4
    T2,TEE,Red,M,19.00,4
    T3,TEE,Blue,S,19.00,4
    """
  made = runs.run(list, "--no-gaps")
  expect made.summary == "3 items in 1 style became 1 product, with 1 compromise."
  expect made.variants.all(variant => variant.names == ["Color / Size"])
  expect made.variants.flat_map(variant => variant.picks) == ["Red / S", "Red / M", "Blue / S"]
}
