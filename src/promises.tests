// Runs the whole command on generated lists, and checks its catalog against the spec's words. The
// checks compare every pair of rows, and share no code with the program.
import csv
import random
import server/scenarios { read_file, run_command }
import ./main

// There are few values, so that items often agree. Some differ only in spelling, and some would
// clash when they're joined.
const values: List<Text> = ["a", "b", "A ", "", "c", "a / b", "b / a", "Not specified", "\"x\",\ny"]
const styles: List<Text> = ["Tee", "tee ", "Tee 2", "Tee-2", ""]
const attribute_names: List<Text> = ["Size", "P", "Color", "Q", "Weight"]
const header: List<Text> = ["sku", "style", "price", "quantity"] + attribute_names

type OptionLimit = Int where 1 <= it <= 3
type VariantLimit = Int where 1 <= it <= 30

// A row of the catalog.
data Row { handle: Text, names: List<Text>, picks: List<Text>, cells: List<Text> }

fn plain(cell: Str) -> Text { cell.trim().lower_ascii() }

fn random_items(seed: u64) -> List<List<Text>> {
  var rng = random.new(seed)
  style_count = 1 + rng.below(styles.size)
  spreads = attribute_names.map(_ => 1 + rng.below(1 + rng.below(values.size)))
  List.filled_by(rng.below(40), at => {
    fixed: List<Text> = ["0{at}", styles[rng.below(style_count)], "{at}.50", "{rng.below(9) - 1}"]
    fixed + spreads.map(spread => values[rng.below(spread)])
  })
}

fn read_row(cells: [Text]) -> Row {
  var names = List<Text>(), picks = List<Text>()
  for at in [2, 4, 6] {
    expect cells[at].is_empty() == cells[at + 1].is_empty()
    if not cells[at].is_empty() {
      names.push(cells[at])
      picks.push(cells[at + 1])
    }
  }

  Row { handle: cells[0], names, picks, cells: cells[8..] }
}

fn Row.value(self, attribute: Str) -> Text {
  plain(@cells[header.find(attribute) else panic("that's a column")])
}

fn agree(a: Row, b: Row, attributes: [Text]) -> Bool {
  attributes.all(name => a.value(name) == b.value(name))
}

fn attributes_in(option: Str) -> List<Text> { option.split_text(" / ").map(name => "{name}") }

// Each pick describes the item that it leads to, and means the same throughout its menu.
fn check_picks(rows: [Row]) {
  for row in rows {
    for n, option in row.names {
      parts = attributes_in(option)
      truth = parts
        .map(name => row.value(name))
        .map(value => if value.is_empty() { "not specified" } else { value[..] })
        .join(" / ")
      pick = plain(row.picks[n])
      expect pick == truth or pick.starts_with("{truth} (")
      for other in rows {
        expect (plain(other.picks[n]) == pick) == agree(row, other, parts)
      }
    }
  }
}

// Each attribute is either needed as an option, or doesn't vary, or is reported as dropped.
fn check_attributes(rows: [Row], report_lines: [Text]) {
  used = rows[0].names.flat_map(option => attributes_in(option))
  for name in attribute_names {
    others = used.filter(other => other != name)
    follows = rows.all(a => rows.all(b => not agree(a, b, others) or agree(a, b, [name])))
    varies = rows.any(row => not agree(row, rows[0], [name]))
    expect used.has(name) == not follows
    expect report_lines.any(line => line.starts_with("Dropped {name},")) == (varies and follows)
  }

  combined = rows[0].names.count(option => option.contains(" / "))
  expect report_lines.count(line => line.starts_with("Combined")) == combined
}

fn lines_about(handle: Str, report: Str) -> List<Text> {
  var found = List<Text>(), is_inside = false
  for line in report.lines() {
    if not line.starts_with("    ") { is_inside = line.starts_with("  Product {handle}:") }
    if is_inside { found.push(line.trim()) }
  }

  found
}

test "the catalog keeps the spec's promises" (
  seed: u64,
  max_options: OptionLimit,
  max_variants: VariantLimit,
  no_gaps: Bool,
) with scenarios {
  items = random_items(seed)
  var writer = csv.Writer.for_programs(',')
  for cells in [header] + items { writer.write_row(cells) }
  flags = "--max-options {max_options} --max-variants {max_variants}"

  scenarios.run(main.main, autostart: false, files: [("in", writer.take_text())], () => {
    expect run_command("in -o new {flags} {if no_gaps { "--no-gaps" } else { "" }}").exit_code == 0
    saved = read_file("new/catalog.csv") else panic("it was saved")
    report = read_file("new/report.txt") else panic("it was saved")
    all = csv.rows(saved, ',')[1..].map(cells => read_row(cells))
    expect all.map(row => row.cells).sorted() == items.sorted()

    for handle, rows in all.group_by(row => row.handle) {
      expect rows.size <= max_variants and rows[0].names.size <= max_options
      expect rows.all(row => row.names == rows[0].names and agree(row, rows[0], ["style"]))
      expect Set.of(rows.map(row => row.picks.map(pick => plain(pick)))).size == rows.size
      check_picks(rows)
      report_lines = lines_about(handle, report)
      check_attributes(rows, report_lines)

      var offered = 1
      for n in 0..rows[0].names.size { offered *= Set.of(rows.map(row => row.picks[n])).size }
      if no_gaps { expect offered == rows.size }
      expect report_lines.any(line => line.starts_with("Listed only")) == (offered > rows.size)

      // A style is split only if it has to be, and then it's reported.
      style =
        all.filter(row => not row.value("style").is_empty() and agree(row, rows[0], ["style"]))
      if style.size > rows.size {
        has_lookalikes = style.any(a => style.count(b => agree(a, b, attribute_names)) > 1)
        expect style.size > max_variants or has_lookalikes
        expect not report_lines.is_empty()
      }
    }
  })
}
