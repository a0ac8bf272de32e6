import server/scenarios
import ./runs
import ./samples { grid, options_of }

test "the shortest menus are combined, and in a tie the less familiar ones" {
  rows = grid([["Red", "Blue"], ["S", "M", "L"], ["Slim", "Wide"], ["Zip", "Tie"]])
  expect options_of("Color,Size,Fit,Closure", rows) == [
    "Color: Red, Blue",
    "Size: S, M, L",
    "Fit / Closure: Slim / Zip, Slim / Tie, Wide / Zip, Wide / Tie",
  ]
}

test "a combined menu has only what was sold" {
  expect options_of("Color,Size", ["Red,S", "Red,M", "Blue,S"], Limits { max_options: 1 })
    == ["Color / Size: Red / S, Red / M, Blue / S"]
}

test "without gaps, only the menus that have them are combined" {
  rows = grid([["Red,S", "Red,M", "Blue,S"], ["Slim", "Wide"]])
  expect options_of("Color,Size,Fit", rows, Limits { no_gaps: true })
    == ["Color / Size: Red / S, Red / M, Blue / S", "Fit: Slim, Wide"]
}

test "a gap that takes three menus to see is closed too" {
  rows = grid([["1", "2"], ["1", "2"], ["1", "2"]])
  expect options_of("X,Y,Z", rows, Limits { no_gaps: true }).size == 3
  expect options_of("X,Y,Z", rows[1..], Limits { no_gaps: true }).size == 1
}

test "without gaps, the catalog offers only the pairs that were sold" with scenarios {
  list = """
    sku,style,Color,Size,price,quantity
    T1,TEE,Red,S,19.00,4
    T2,TEE,Red,M,19.00,4
    T3,TEE,Blue,S,19.00,4
    """
  made = runs.run(list, "--no-gaps")
  expect made.summary == "3 items in 1 style became 1 product, with 1 compromise."
  expect made.variants.all(variant => variant.names == ["Color / Size"])
  expect made.variants.flat_map(variant => variant.picks) == ["Red / S", "Red / M", "Blue / S"]
}
