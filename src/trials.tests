// Runs the whole command on a generated list, and reads back what it saved. Nothing here, or in the
// checks that use it, shares code with the program.
import csv
import random
import ./runs { Variant }

// There are few values, so that items often agree. Some differ only in spelling, and some would
// clash when they're joined.
const values: List<Text> = [
  "a",
  "b",
  "A ",
  "",
  "c",
  "a / b",
  "a  /\u{a0}b",
  "b / a",
  "Not specified",
  "\"x\",\ny",
  "\"x\", y",
  "not\tspecified",
]

// In a sorted list, a column may have one of these in place of the values above.
const scales: List<List<Text>> = [
  ["L", "s", "2XL", "", "Small", "m", "S ", "xxl", "XS", "l", "Tall", "10"],
  [
    "10 ml", "9ML", "-2.5 ml", "", "9.0 ml", "9  ml", "-10ml", "10 ML", "9.75ml", "0 ml", "1 l",
    "7",
  ],
]

const styles: List<Text> = ["Tee", "tee ", "Tee 2", "Tee\u{a0} 2", "Tee-2", ""]

const title_layouts: List<Text> = [
  "", "Polo", "Polo - COLOR, SIZE", "SIZE POLO (Top)", "COLOR", "Top Polo, COLOR", "polo,top/COLOR",
]

const plain_columns: List<Text> = ["Size", "P", "Color", "Q", "Weight", "Barcode"]
pub const optional_columns: List<Text> = plain_columns + ["Code", "title"]
const header: List<Text> = ["sku", "style", "price", "quantity"] + optional_columns

pub type OptionLimit = Int where 1 <= it <= 3
pub type VariantLimit = Int where 1 <= it <= 30
pub type LengthLimit = Int where 15 <= it <= 24

pub type Mode = as_listed | sorted | with_values_file

// Its words are its cells, as the values file has them.
pub data Item { cells: List<Text>, words: List<Text> }

// A row of the values file.
pub data Entry { column: Text, value: Text, shown: Text }

// A row of the catalog.
pub data Row {
  handle: Text,
  title: Text,
  names: List<Text>,
  picks: List<Text>,
  positions: List<Text>,
  item: Item,
}

pub data Trial {
  items: List<Item>,
  prefer: List<Text>,
  carry: List<Text>,
  is_sorted: Bool = false,
  entries: List<Entry> = [],
  rows: List<Row> = [],
  report: Text = "",
}

pub fn plain(cell: Str) -> Text {
  cell.replace("\u{a0}", " ").lower_ascii().words().list().join(" ")
}

pub fn Item.cell(self, column: Str) -> Text {
  @cells[header.find(column) else panic("that's a column")]
}

pub fn Item.word(self, column: Str) -> Text {
  @words[header.find(column) else panic("that's a column")]
}

pub fn Item.value(self, column: Str) -> Text { plain(@word(column)) }

// Returns the position of the first entry that shows this value.
fn Trial.first_entry(self, column: Str, value: Str) -> Size? {
  @entries.find_where(entry => entry.column == column and plain(entry.shown) == plain(value))
}

fn Trial.item(self, cells: [Text]) -> Item {
  words = List<Text>.filled_by(cells.size, at => {
    own = @entries.first_where(
      entry => entry.column == header[at] and plain(entry.value) == plain(cells[at])
    )
    first = @first_entry(header[at], own?.shown else cells[at]) else return cells[at]
    @entries[first].shown
  })

  Item { cells, words }
}

const letter_sizes: List<Text> = ["xxs", "xs", "s small", "m medium", "l large", "xl", "xxl 2xl"]

// Tries each start of the value as a number, the longest first.
fn number_and_unit(value: Str) -> (F64, Text)? {
  for end in reverse 0..value.size + 1 {
    if value[..end].to_float() is some(number) { return (number, value[end..].trim()) }
  }

  none
}

// Returns a style's values in the order that its menus and splits should have them.
pub fn Trial.order_of(self, style: [Item], column: Text) -> List<Text> {
  all = Set.of(style.map(item => item.value(column))).keys()
  listed = all.filter(value => @first_entry(column, value) is not none)
  var rest = all.filter(value => not value.is_empty() and not listed.has(value))
  units = rest.map(value => number_and_unit(value).map(pair => pair.1))
  if rest.all(value => letter_sizes.any(names => names.words().has(value))) {
    rest = letter_sizes.flat_map(names => rest.filter(value => names.words().has(value)))
  } else if units.all(unit => unit is not none and unit == units[0]) {
    rest.sort_by(value => (number_and_unit(value) else panic("it's a number")).0)
  }

  listed.sorted_by(value => @first_entry(column, value) else panic("it's listed"))
    + rest
    + all.filter(value => value.is_empty())
}

pub fn Trial.style_of(self, item: Item) -> List<Item> {
  if item.value("style").is_empty() {
    [item]
  } else {
    @items.filter(other => agree(item, other, ["style"]))
  }
}

pub fn agree(a: Item, b: Item, columns: [Text]) -> Bool {
  columns.all(name => a.value(name) == b.value(name))
}

// True if items that agree on all of `others` always agree on this column.
pub fn follows(items: [Item], column: Text, others: [Text]) -> Bool {
  items.all(a => items.all(b => agree(a, b, [column]) or not agree(a, b, others)))
}

pub fn attributes_in(option: Str) -> List<Text> { option.split_text(" / ").map(name => "{name}") }

// Returns the columns that may become options, in the file's order.
pub fn Trial.attributes(self) -> List<Text> {
  optional_columns.filter(
    name => @prefer.has(name) or not (@carry.has(name) or name == "title" or name == "Barcode")
  )
}

// A lower tier makes a better option.
pub fn Trial.tier(self, attribute: Text) -> Int {
  if @prefer.has(attribute) { return 0 }
  if attribute == "Color" or attribute == "Size" { return 1 }
  if attribute == "Weight" { return 3 }

  written = @items.map(item => item.value(attribute)).filter(value => not value.is_empty())
  singles = written.count(value => written.count(other => other == value) == 1)
  if singles * 10 >= Set.of(written).size * 9 { 4 } else { 2 }
}

// The generated titles have only these marks between their words.
pub const title_marks = " -,/()[]\"—"

pub fn words_in(title: Str) -> List<Text> {
  var spaced: Text = title
  for mark in title_marks.chars { spaced = spaced.replace("{mark}", " ") }
  spaced.words().map(word => "{word}")
}

pub fn Item.title_words(self) -> List<Text> { words_in(plain(@cell("title"))) }

fn without_last(words: [Text], wanted: [Text]) -> List<Text>? {
  for end in reverse wanted.size..words.size + 1 {
    start = end - wanted.size
    if words[start..end] == wanted { return words[..start] + words[end..] }
  }

  none
}

// Returns the words that remain of each of a style's titles, once the values that vary are out.
pub fn Trial.designs(self, style: [Item]) -> List<List<Text>> {
  var designs = style.map(item => item.title_words())
  titles = style.map(item => "{item.cell("title").trim()}")
  if Set.of(titles.filter(title => not title.is_empty())).size <= 1 { return designs }

  for column in @attributes() {
    if Set.of(style.map(item => plain(item.cell(column)))).size == 1 { continue }
    shortened = List.filled_by(style.size, at => {
      value = plain(style[at].cell(column))
      if value.is_empty() or titles[at].is_empty() { return some(designs[at]) }
      if words_in(value).is_empty() { none } else { without_last(designs[at], words_in(value)) }
    })

    if not shortened.has(none) { designs = shortened.filter_map(words => words) }
  }

  designs
}

// Returns the values that each of the plain columns may have.
fn random_pools(edit rng: random.Rng, mode: Mode) -> List<List<Text>> {
  plain_columns.map(_ => if mode is :as_listed or rng.below(3) == 0 {
    values
  } else {
    scales[rng.below(scales.size)]
  })
}

// Leaves out each entry that would clash with an earlier one.
fn random_entries(edit rng: random.Rng, column: Text, pool: [Text]) -> List<Entry> {
  words = pool.filter(word => not word.is_empty()) + ["New"]
  var entries = List<Entry>()
  for _ in 0..rng.below(6) {
    value = words[rng.below(words.size)]
    shown = words[rng.below(words.size)]
    others = entries.filter(entry => plain(entry.shown) != plain(shown))
    taken = others.map(entry => plain(entry.value)) + others.map(entry => plain(entry.shown))
    if not taken.has(plain(value)) and not taken.has(plain(shown)) {
      entries.push(Entry { column, value, shown })
    }
  }

  entries
}

fn random_rows(edit rng: random.Rng, pools: [List<Text>]) -> List<List<Text>> {
  style_count = 1 + rng.below(styles.size)
  spreads = plain_columns.map(_ => 1 + rng.below(1 + rng.below(values.size)))
  layouts = List.filled_by(1 + rng.below(4), _ => title_layouts[rng.below(title_layouts.size)])
  has_codes = rng.below(4) == 0  // Codes leave few lookalikes, so most lists have none.
  List.filled_by(rng.below(40), at => {
    fixed: List<Text> = ["0{at}", styles[rng.below(style_count)], "{at}.50", "{rng.below(9) - 1}"]
    cells = List.filled_by(pools.size, n => pools[n][rng.below(spreads[n])])
    code: Text = if has_codes and rng.below(8) > 0 { "V{at}" } else { "N/A" }
    title = layouts[rng.below(layouts.size)].replace("SIZE", cells[0]).replace("COLOR", cells[2])
    fixed + cells + [code, title]
  })
}

fn random_trial(seed: u64, mode: Mode) -> Trial {
  var rng = random.new(seed), names = copy optional_columns
  pools = random_pools(edit rng, mode)
  rows = random_rows(edit rng, pools)
  rng.shuffle(edit names)
  most = rng.below(4)
  var trial = Trial {
    items: [],
    prefer: names.first_items(rng.below(1 + most)),
    carry: names.last_items(rng.below(1 + most)),
    is_sorted: mode is not :as_listed,
  }

  for n, column in plain_columns {
    if mode is :with_values_file and trial.attributes().has(column) {
      trial.entries.append(random_entries(edit rng, column, pools[n]))
    }
  }

  rng.shuffle(edit trial.entries)
  trial.items = rows.map(cells => trial.item(cells))
  trial
}

fn Trial.values_file(self) -> Text {
  var writer = csv.Writer.for_programs(';')
  writer.write_row(["column", "value", "shown"])
  for entry in @entries {
    shown: Text = if entry.shown == entry.value { "" } else { entry.shown }
    writer.write_row([entry.column.upper_ascii(), entry.value, shown])
  }

  writer.take_text()
}

fn Trial.row_of(self, variant: Variant) -> Row {
  Row {
    handle: variant.handle,
    title: variant.title,
    names: variant.names,
    picks: variant.picks,
    positions: variant.positions,
    item: @item(header.map(column => variant.cell(column))),
  }
}

pub fn run(
  seed: u64,
  max_options: OptionLimit,
  max_variants: VariantLimit,
  no_gaps: Bool,
  mode: Mode,
  max_length: LengthLimit? = none,
) -> Trial {
  var trial = random_trial(seed, mode), writer = csv.Writer.for_programs(',')
  writer.write_row(header)
  for item in trial.items { writer.write_row(item.cells) }

  var flags = "--max-options {max_options} --max-variants {max_variants}"
  if no_gaps { flags.add(" --no-gaps") }
  if max_length is some(limit) { flags.add(" --max-length {limit}") }
  if mode is :sorted { flags.add(" --sort") }
  if mode is :with_values_file { flags.add(" --values values.csv") }
  for name in trial.prefer { flags.add(" --prefer {name}") }
  for name in trial.carry { flags.add(" --carry {name}") }

  made = runs.run(writer.take_text(), flags, trial.values_file())
  trial.rows = made.variants.map(variant => trial.row_of(variant))
  trial.report = made.report
  trial
}

// Returns a line as the report prints it.
pub fn printed(line: Str) -> Text { line.replace("\n", "\u{fffd}").replace("\t", "\u{fffd}") }

// Returns a product's heading in the report, and the lines under it.
pub fn Trial.lines_about(self, handle: Str) -> List<Text> {
  var found = List<Text>(), is_inside = false
  for line in @report.lines() {
    if not line.starts_with("    ") { is_inside = line.starts_with("  Product {handle}:") }
    if is_inside { found.push(line.trim()) }
  }

  found
}
