// Runs the whole command with --max-length, and checks its menus and its report.
import random
import server/scenarios
import ./runs { Variant, values_header }
import ./samples { grid, one_style_csv }
import ./trials { LengthLimit, Mode, OptionLimit, Row, VariantLimit, plain, printed }

// Returns the summary, each product's title and variants, and the compromises under the products.
// The items are all of the style Tee.
fn results(columns: Str, items: [Text], flags: Str, values: Str = "") -> List<Text> {
  made = runs.run(one_style_csv(columns, items), flags, values_header + values)
  made.lines(variants => variants.map(variant => describe(variant)).join(", ")) + made.compromises()
}

// If the values are sorted, each comes after its position.
fn describe(variant: Variant) -> Text {
  if variant.positions.is_empty() { return variant.picks.join("|") }
  List.filled_by(variant.picks.size, n => "{variant.positions[n]} {variant.picks[n]}").join("|")
}

test "a long value is cut once for its menu, and only with --max-length" with scenarios {
  tees = grid([["Midnight Heather Blue", "Red"], ["S", "M"]])
  expect results("Color,Size", tees, "--max-length 15") == [
    "4 items in 1 style became 1 product, with 1 compromise.",
    "Tee: Midnight Heathe|S, Midnight Heathe|M, Red|S, Red|M",
    `Shortened "Midnight Heather Blue" to "Midnight Heathe".`,
  ]
  expect results("Color,Size", tees, "") == [
    "4 items in 1 style became 1 product, with 0 compromises.",
    "Tee: Midnight Heather Blue|S, Midnight Heather Blue|M, Red|S, Red|M",
  ]
}

test "a character is a code point, and a space that's left at the end goes" with scenarios {
  finishes: List<Text> = ["Crème Brûlée XL", "Antique Bronze Matte", "Rosé Pâle Métallisé"]
  expect results("Finish", finishes, "--max-length 15") == [
    "3 items in 1 style became 1 product, with 2 compromises.",
    "Tee: Crème Brûlée XL, Antique Bronze, Rosé Pâle Métal",
    `Shortened "Antique Bronze Matte" to "Antique Bronze".`,
    `Shortened "Rosé Pâle Métallisé" to "Rosé Pâle Métal".`,
  ]
}

test "a combined value is cut as a whole" with scenarios {
  tees = grid([["Red", "Blue"], ["Short", "Three Quarter"]])
  expect results("Color,Sleeve", tees, "--max-options 1 --max-length 15") == [
    "4 items in 1 style became 1 product, with 3 compromises.",
    "Tee: Red / Short, Red / Three Qua, Blue / Short, Blue / Three Qu",
    "Combined Color and Sleeve into one option.",
    `Shortened "Red / Three Quarter" to "Red / Three Qua".`,
    `Shortened "Blue / Three Quarter" to "Blue / Three Qu".`,
  ]
}

test "a value is cut as the values file shows it" with scenarios {
  colors: List<Text> = ["Red", "Midnight Heather Blue", "NVY"]
  values = "Color,NVY,Deep Navy Heather\nColor,Midnight Heather Blue,Midnight\n"
  expect results("Color", colors, "--values values.csv --max-length 15", values) == [
    "3 items in 1 style became 1 product, with 3 compromises.",
    "Tee: 1 Deep Navy Heath, 2 Midnight, 3 Red",
    `Showed the Color "Midnight Heather Blue" as "Midnight".`,
    `Showed the Color "NVY" as "Deep Navy Heather".`,
    `Shortened "Deep Navy Heather" to "Deep Navy Heath".`,
  ]
}

test "each part of a split cuts its own menus, and nothing else" with scenarios {
  tees = grid([
    ["Tee,Midnight Heather Blue", "Tee,Red"],
    ["Organic Cotton Jersey,Machine wash when needed", "Linen,Hand wash and dry flat"],
  ])
  expect results("title,Color,Material,Care", tees, "--max-variants 2 --max-length 15") == [
    "4 items in 1 style became 2 products, with 5 compromises.",
    "Tee (Midnight Heather Blue): Organic Cotton, Linen",
    "Tee (Red): Organic Cotton, Linen",
    "Dropped Care, which follows from Material.",
    `Shortened "Organic Cotton Jersey" to "Organic Cotton".`,
    "Dropped Care, which follows from Material.",
    `Shortened "Organic Cotton Jersey" to "Organic Cotton".`,
  ]
}

test "a value that's in two menus is two compromises" with scenarios {
  colors: List<Text> = ["Midnight Heather Blue", "Red"]
  expect results("Color,Trim", grid([colors, colors]), "--max-length 20")[2..]
    == List<Text>.filled(2, `Shortened "Midnight Heather Blue" to "Midnight Heather Blu".`)
}

test "values that are cut alike stay apart, and are sorted whole" with scenarios {
  colors: List<Text> = ["Midnight Heather Blue", "Midnight Heather Green"]
  values = "Color,Midnight Heather Green,\n"
  expect results("Color", colors, "--values values.csv --max-length 15", values) == [
    "2 items in 1 style became 1 product, with 2 compromises.",
    "Tee: 1 Midnight He (2), 2 Midnight Heathe",
    `Shortened "Midnight Heather Blue" to "Midnight Heathe".`,
    `Shortened "Midnight Heather Green" to "Midnight He (2)".`,
  ]
}

test "a cut value gives way to an earlier one, and to a later one that fits" with scenarios {
  fabrics: List<Text> = [
    "Midnight Heather Blue",
    "Midnight Heather Green",
    "Organic Cotton Jersey",
    "Organic Cotton",
  ]
  expect results("Fabric", fabrics, "--max-length 15")[..2] == [
    "4 items in 1 style became 1 product, with 3 compromises.",
    "Tee: Midnight Heathe, Midnight He (2), Organic Cot (2), Organic Cotton",
  ]
}

test "a number that the program added stays whole, and the text before it is cut" with scenarios {
  expect results("Color", ["Not specified", ""], "--max-length 15") == [
    "2 items in 1 style became 1 product, with 3 compromises.",
    "Tee: Not specified, Not specifi (2)",
    `Showed a blank Color as "Not specified" for 1 item.`,
    `Renamed "Not specified" to "Not specified (2)", since it was taken.`,
    `Shortened "Not specified (2)" to "Not specifi (2)".`,
  ]
}

test "it gets a different number if it would look like another value, whole or cut" with scenarios {
  other = each("Not specifi (2)", "Not specifi (2) or any")
  expect results("Color", ["Not specified", "", other], "--max-length 15")[1]
    == "Tee: Not specified, Not specifi (3), Not specifi (2)"
}

test "a numbered value fits a limit that's larger than any text" with scenarios {
  expect results("Color", ["Not specified", ""], "--max-length 92337203685477580")[1]
    == "Tee: Not specified, Not specified (2)"
}

test "a number that the shop wrote is cut like any other text" with scenarios {
  expect results("Color", ["Not specified", "Not specified (2)", ""], "--max-length 15")[1]
    == "Tee: Not specified, Not specified (, Not specifi (3)"
}

fn plain_cut(value: Str, length: Int) -> Text {
  var kept = value.char_list()
  kept.truncate(length)
  while kept.last() is some(last) and last.is_space() { _ = kept.pop() }
  kept.map(c => "{c}").join("")
}

// A menu's value, as it's shown without and with --max-length. Its text has no added number.
data Value { text: Text, whole: Text, shown: Text }

fn Value.cut_before(self, suffix: Str, limit: LengthLimit) -> Text {
  plain_cut(@text, limit - suffix.size) + suffix
}

// The values are in the list's order, but those with an added number give way to the rest.
fn check_menu(menu: [Value], limit: LengthLimit) {
  expect Set.of(menu.map(value => plain(value.shown))).size == menu.size
  var taken =
    menu.filter(value => value.whole.char_count() <= limit).map(value => plain(value.whole))
  for value in menu.sorted_by(each => each.text != each.whole) {
    expect value.shown.char_count() <= limit
    cut = value.cut_before(value.whole[value.text.size..], limit)
    if value.whole.char_count() <= limit {
      expect value.shown == value.whole
    } else if not taken.has(plain(cut)) {
      expect value.shown == cut
      taken.push(plain(cut))
    } else {
      suffixes = List.filled_by(2 * menu.size, n => " ({n + 2})")
      expect suffixes.any(suffix => value.shown == value.cut_before(suffix, limit))
    }
  }
}

fn color_menu(colors: [Text], flags: Str) -> List<Text> {
  runs.run(one_style_csv("Color", colors), flags).variants.flat_map(variant => variant.picks)
}

// These clash with a blank, with its number, or with each other once they're cut.
const clashing: List<Text> = [
  "Not specified (2)",
  "Not specified (3)",
  "Not specifi (2)",
  "NOT SPECIFI (3) A",
  "Not specifie (2)",
  "Not specifi (4)",
  "Not specified yet",
  "Not specified yet A",
  "Not specified yet B",
]

test "an added number is never cut, whatever other values its menu has" (seed: u64) with scenarios {
  limit = each(15, 16, 17)
  var rng = random.new(seed)
  var colors = clashing.filter(_ => rng.below(2) == 0) + ["", "Not specified"]
  rng.shuffle(edit colors)
  whole = color_menu(colors, "")
  shown = color_menu(colors, "--max-length {limit}")
  menu = List.filled_by(colors.size, at => {
    text: Text = if colors[at].is_empty() { "Not specified" } else { colors[at] }
    Value { text, whole: whole[at], shown: shown[at] }
  })

  check_menu(menu, limit)
}

// No generated cell ends in a number in brackets, so any such number was added.
fn unnumbered(whole: Str) -> Text {
  (text, some(rest)) = whole.cut_last('(') else return whole
  if rest.trim_suffix(")").to_int() is none { whole } else { text.trim_suffix(" ") }
}

// Returns the report's compromises, apart from the values that were cut.
fn other_compromises(report: Str) -> List<Str> {
  report.lines().filter(line => {
    line.starts_with("  ")
      and not (line.starts_with("  Product") or line.starts_with("    Shortened"))
  })
}

test "cutting changes only the long values, keeps them apart and reports each" (
  seed: u64,
  max_options: OptionLimit,
  max_variants: VariantLimit,
  no_gaps: Bool,
  limit: LengthLimit,
) with scenarios {
  mode = each(Mode.all)
  before = trials.run(seed, max_options, max_variants, no_gaps, mode)
  after = trials.run(seed, max_options, max_variants, no_gaps, mode, limit)
  expect after.rows.map(row => Row { ..row, picks: [] })
    == before.rows.map(row => Row { ..row, picks: [] })
  expect other_compromises(after.report) == other_compromises(before.report)

  pairs = List
    .filled_by(before.rows.size, at => (before.rows[at], after.rows[at]))
    .sorted_by(((row, _)) => before.items.find(row.item) else panic("it's in the list"))
  var count = other_compromises(before.report).size
  for handle, rows in pairs.group_by(((row, _)) => row.handle) {
    var lines = List<Text>()
    for n in 0..rows[0].0.names.size {
      menu = Set.of(rows.map(((whole, cut)) => (whole.picks[n], cut.picks[n]))).keys()

      check_menu(
        menu.map(((whole, shown)) => Value { text: unnumbered(whole), whole, shown }),
        limit,
      )
      for (whole, shown) in menu {
        if shown != whole { lines.push(printed("Shortened \"{whole}\" to \"{shown}\".")) }
      }
    }

    expect after.lines_about(handle).filter(line => line.starts_with("Shortened")) == lines
    count += lines.size
  }

  expect after.report.lines()[0].ends_with(" {count.with_noun("compromise", "compromises")}.")
}
