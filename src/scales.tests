fn in_order(values: Str) -> Text { sorted(values.split('|').map(value => "{value}")).join("|") }

test "letter sizes go from the smallest, and two names for one size tie" {
  expect in_order("5xl|4xl|xxxl|3xl|2xl|xxl|xl|large|l|m|medium|small|s|xs|xxs")
    == "xxs|xs|small|s|m|medium|large|l|xl|2xl|xxl|xxxl|3xl|4xl|5xl"
  expect in_order("3xl|xxxl|xxl|2xl|l|large|medium|m|s|small")
    == "s|small|medium|m|l|large|xxl|2xl|3xl|xxxl"
}

test "numbers go by their value, with or without a gap before their unit" {
  expect in_order("10|8.5|8|8.25") == "8|8.25|8.5|10"
  expect in_order("1000 ml|250ml|500 ml") == "250ml|500 ml|1000 ml"
  expect in_order("5°c|-1.5°c|0°c|-10°c|-1.25°c") == "-10°c|-1.5°c|-1.25°c|0°c|5°c"
  expect in_order("6xl|2xl") == "2xl|6xl"
}

test "equal numbers tie, and long ones are exact" {
  expect in_order("8.0|08|8|0|-0.0|00") == "0|-0.0|00|8.0|08|8"
  long = "9".repeat(400)
  expect in_order("{long}2|{long}1|0.{long}2|0.{long}1") == "0.{long}1|0.{long}2|{long}1|{long}2"
}

test "one value that's off the scale leaves them all as they came" {
  other = each("tall", ".5", "+5", "5.", "--5", "-", "1,5", "1e3", "1.2.3", "1 l", "٣")
  for values in ["l|s|{other}", "{other}|9|8", "500 ml|250 ml|{other}", "l|s|1", "9 ml|8"] {
    expect in_order(values) == values
  }
}

test "numbers sort as their floats do" (eighths: List<i16>) {
  values = eighths.map(n => "{F64(n) / 8.0} kg")
  expect sorted(values) == eighths.sorted().map(n => "{F64(n) / 8.0} kg")
}
