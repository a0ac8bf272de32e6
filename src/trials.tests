// Runs the whole command on a generated list, and reads back what it saved. Nothing here, or in the
// checks that use it, shares code with the program.
import csv
import random
import server/scenarios { read_file, run_command }
import ./main

// There are few values, so that items often agree. Some differ only in spelling, and some would
// clash when they're joined.
const values: List<Text> = [
  "a",
  "b",
  "A ",
  "",
  "c",
  "a / b",
  "a  /\u{a0}b",
  "b / a",
  "Not specified",
  "\"x\",\ny",
  "\"x\", y",
  "not\tspecified",
]

const styles: List<Text> = ["Tee", "tee ", "Tee 2", "Tee\u{a0} 2", "Tee-2", ""]

const title_layouts: List<Text> = [
  "", "Polo", "Polo - COLOR, SIZE", "SIZE POLO (Top)", "COLOR", "Top Polo, COLOR", "polo,top/COLOR",
]

const plain_columns: List<Text> = ["Size", "P", "Color", "Q", "Weight", "Barcode"]
pub const optional_columns: List<Text> = plain_columns + ["Code", "title"]
const header: List<Text> = ["sku", "style", "price", "quantity"] + optional_columns

pub type OptionLimit = Int where 1 <= it <= 3
pub type VariantLimit = Int where 1 <= it <= 30

pub data Item { cells: List<Text> }

// A row of the catalog.
pub data Row { handle: Text, title: Text, names: List<Text>, picks: List<Text>, item: Item }

pub data Trial {
  items: List<Item>,
  prefer: List<Text>,
  carry: List<Text>,
  rows: List<Row> = [],
  report: Text = "",
}

pub fn plain(cell: Str) -> Text {
  cell.replace("\u{a0}", " ").lower_ascii().words().list().join(" ")
}

pub fn Item.cell(self, column: Str) -> Text {
  @cells[header.find(column) else panic("that's a column")]
}

pub fn Item.value(self, column: Str) -> Text { plain(@cell(column)) }

pub fn agree(a: Item, b: Item, columns: [Text]) -> Bool {
  columns.all(name => a.value(name) == b.value(name))
}

// True if items that agree on all of `others` always agree on this column.
pub fn follows(items: [Item], column: Text, others: [Text]) -> Bool {
  items.all(a => items.all(b => agree(a, b, [column]) or not agree(a, b, others)))
}

pub fn attributes_in(option: Str) -> List<Text> { option.split_text(" / ").map(name => "{name}") }

// Returns the columns that may become options, in the file's order.
pub fn Trial.attributes(self) -> List<Text> {
  optional_columns.filter(
    name => @prefer.has(name) or not (@carry.has(name) or name == "title" or name == "Barcode")
  )
}

// A lower tier makes a better option.
pub fn Trial.tier(self, attribute: Text) -> Int {
  if @prefer.has(attribute) { return 0 }
  if attribute == "Color" or attribute == "Size" { return 1 }
  if attribute == "Weight" { return 3 }

  written = @items.map(item => item.value(attribute)).filter(value => not value.is_empty())
  singles = written.count(value => written.count(other => other == value) == 1)
  if singles * 10 >= Set.of(written).size * 9 { 4 } else { 2 }
}

pub fn words_in(title: Str) -> List<Text> {
  var spaced = plain(title)
  for mark in ",-/()\"".chars { spaced = spaced.replace("{mark}", " ") }
  spaced.words().map(word => "{word}")
}

fn without_last(words: [Text], wanted: [Text]) -> List<Text>? {
  for end in reverse wanted.size..words.size + 1 {
    start = end - wanted.size
    if words[start..end] == wanted { return words[..start] + words[end..] }
  }

  none
}

// Returns the words that remain of each of a style's titles, once the values that vary are out.
pub fn Trial.designs(self, style: [Item]) -> List<List<Text>> {
  var designs = style.map(item => words_in(item.cell("title")))
  titles = style.map(item => "{item.cell("title").trim()}")
  if Set.of(titles.filter(title => not title.is_empty())).size <= 1 { return designs }

  for column in @attributes().filter(name => not follows(style, name, [])) {
    shortened = List.filled_by(style.size, at => {
      value = style[at].value(column)
      if value.is_empty() or titles[at].is_empty() { return some(designs[at]) }
      if words_in(value).is_empty() { none } else { without_last(designs[at], words_in(value)) }
    })

    if not shortened.has(none) { designs = shortened.filter_map(words => words) }
  }

  designs
}

fn random_items(edit rng: random.Rng) -> List<Item> {
  style_count = 1 + rng.below(styles.size)
  spreads = plain_columns.map(_ => 1 + rng.below(1 + rng.below(values.size)))
  layouts = List.filled_by(1 + rng.below(4), _ => title_layouts[rng.below(title_layouts.size)])
  has_codes = rng.below(4) == 0  // Codes leave few lookalikes, so most lists have none.
  List.filled_by(rng.below(40), at => {
    fixed: List<Text> = ["0{at}", styles[rng.below(style_count)], "{at}.50", "{rng.below(9) - 1}"]
    cells = spreads.map(spread => values[rng.below(spread)])
    code: Text = if has_codes and rng.below(8) > 0 { "V{at}" } else { "N/A" }
    title = layouts[rng.below(layouts.size)].replace("SIZE", cells[0]).replace("COLOR", cells[2])
    Item { cells: fixed + cells + [code, title] }
  })
}

fn random_trial(seed: u64) -> Trial {
  var rng = random.new(seed), names = copy optional_columns
  items = random_items(edit rng)
  rng.shuffle(edit names)
  most = rng.below(4)
  Trial {
    items,
    prefer: names.first_items(rng.below(1 + most)),
    carry: names.last_items(rng.below(1 + most)),
  }
}

fn read_row(cells: [Text]) -> Row {
  var names = List<Text>(), picks = List<Text>()
  for at in [2, 4, 6] {
    expect cells[at].is_empty() == cells[at + 1].is_empty()
    if not cells[at].is_empty() {
      names.push(cells[at])
      picks.push(cells[at + 1])
    }
  }

  Row { handle: cells[0], title: cells[1], names, picks, item: Item { cells: cells[8..] } }
}

pub fn run(
  seed: u64,
  max_options: OptionLimit,
  max_variants: VariantLimit,
  no_gaps: Bool,
) -> Trial {
  var trial = random_trial(seed), writer = csv.Writer.for_programs(',')
  writer.write_row(header)
  for item in trial.items { writer.write_row(item.cells) }

  var command = "in -o new --max-options {max_options} --max-variants {max_variants}"
  if no_gaps { command.add(" --no-gaps") }
  for name in trial.prefer { command.add(" --prefer {name}") }
  for name in trial.carry { command.add(" --carry {name}") }

  scenarios.run(main.main, autostart: false, files: [("in", writer.take_text())], () => {
    expect run_command(command).exit_code == 0
    saved = read_file("new/catalog.csv") else panic("it was saved")
    trial.rows = csv.rows(saved, ',')[1..].map(cells => read_row(cells))
    trial.report = read_file("new/report.txt") else panic("it was saved")
  })

  trial
}

// Returns a product's heading in the report, and the lines under it.
pub fn Trial.lines_about(self, handle: Str) -> List<Text> {
  var found = List<Text>(), is_inside = false
  for line in @report.lines() {
    if not line.starts_with("    ") { is_inside = line.starts_with("  Product {handle}:") }
    if is_inside { found.push(line.trim()) }
  }

  found
}
