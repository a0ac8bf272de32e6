fn at_15(values: [Text]) -> List<Text> {
  var renamed = List<labels.Renamed>(), shortened = List<Shortened>()
  shorten(labels.told_apart(values, edit renamed), 15, edit shortened)
}

test "a label is cut by code points, and loses any white space at its end" {
  expect at_15(["😀".repeat(15), "😎".repeat(16)]) == ["😀".repeat(15), "😎".repeat(15)]
  expect at_15(["e\u{301}".repeat(8)]) == ["e\u{301}".repeat(7) + "e"]
  expect at_15(["Brushed Gold\u{a0}\n\u{3000}Matte"]) == ["Brushed Gold"]
}

test "labels that are cut alike are numbered, whatever their case and spacing" {
  expect at_15(["Midnight Heather Blue", "MIDNIGHT HEATHER RED", "Midnight\tHeather Tan"])
    == ["Midnight Heathe", "MIDNIGHT HE (2)", "Midnight\tHe (3)"]
}

test "a label that fits keeps its name, even if a cut one comes first" {
  expect at_15(["Organic Cotton Jersey", "organic cotton"]) == ["Organic Cot (2)", "organic cotton"]
}

test "a numbered label isn't another label, whole or cut" {
  expect at_15(["Midnight Heather A", "Midnight Heather B", "Midnight He (2)", "Midnight He (3) C"])
    == ["Midnight Heathe", "Midnight He (4)", "Midnight He (2)", "Midnight He (3)"]
}

test "a longer number takes more of the label" {
  shown = at_15(List.filled_by(100, n => "Midnight Heather {n}"))
  expect [shown[8], shown[9], shown[99]] == ["Midnight He (9)", "Midnight H (10)", "Midnight (100)"]
}

test "only labels that start alike share a run of numbers" {
  colors: List<Text> = ["Dark Red", "Dark Tan", "Sky Blue"]
  shown = at_15(colors.flat_map(color => ["{color} / Long / S", "{color} / Long / M"]))
  expect [shown[1], shown[3], shown[5]] == ["Dark Red / (2)", "Dark Tan / (3)", "Sky Blue / (2)"]
}
