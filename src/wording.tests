import ./limits { Limits }
import ./samples { grid, options_of }

test "menus and their values keep the file's order and its first spelling" {
  expect options_of("Size,Color", ["S, Red", "M,red", "s,Blue", ",Blue"])
    == ["Size: S, M, Not specified", "Color: Red, Blue"]
}

test "labels and names that would look the same are numbered" {
  expect options_of("X,Y", ["a / b,c", "a,B / c", "a,c"], Limits { max_options: 1 })
    == ["X / Y: a / b / c, a / B / c (2), a / c"]
  expect options_of("Size", ["not specified", ""]) == ["Size: not specified, Not specified (2)"]

  rows = grid([["1", "2"], ["1", "2"], ["1", "2"]])
  expect options_of("X / Y,X,Y", rows, Limits { max_options: 2 }).map(line => line.cut(':').0)
    == ["X / Y", "X / Y (2)"]
}

test "a numbered label isn't another item's real value" {
  expect options_of("Size", ["Not specified", "", "Not specified (2)"])
    == ["Size: Not specified, Not specified (3), Not specified (2)"]
}
