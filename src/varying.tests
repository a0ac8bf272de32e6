import ./samples { one_style }

// Returns the names of the kept attributes, and then a line for each that was dropped.
fn outcome(columns: Str, rows: [Text]) -> List<Text> {
  sample = one_style(columns, rows)
  choice = choose(sample.list.items, sample.ranked)
  choice.kept.map(each => each.attribute.name)
    + choice.dropped.map(each => "{each.name} from {each.follows_from.join(" and ")}")
}

test "an attribute that doesn't vary is neither kept nor dropped" {
  expect outcome("Brand,Size", ["Acme,S", "acme ,M"]) == ["Size"]
  expect outcome("Brand,Size", ["Acme,S"]) == []
}

test "of two attributes that say the same, the better one is kept" {
  expect outcome("Hex,Color", ["f00,Red", "00f,Blue"]) == ["Color", "Hex from Color"]
  expect outcome("Plug,Region", ["C,EU", "G,UK"]) == ["Plug", "Region from Plug"]
}

test "a coarser attribute is dropped, even if it would do in place of the finer one" {
  rows: List<Text> = ["Blue,Navy,1", "Blue,Sky,2", "Red,Ruby,1", "Red,Ruby,2"]
  expect outcome("Family,Shade,Volts", rows) == ["Shade", "Volts", "Family from Shade"]
}

test "a serial number doesn't displace the attributes that it follows from" {
  rows: List<Text> = ["1,C,110", "2,C,230", "3,G,110", "4,G,230"]
  expect outcome("Serial,Plug,Volts", rows) == ["Plug", "Volts", "Serial from Plug and Volts"]
}

test "a weight is an option only where it's needed" {
  rows: List<Text> = ["1,C,110", "2,C,230", "2,G,110", "4,G,230"]
  expect outcome("Weight,Plug,Volts", rows) == ["Plug", "Volts", "Weight from Plug and Volts"]
  expect outcome("Weight,Color", ["5,Red", "10,Red", "5,Blue"]) == ["Color", "Weight"]
}
