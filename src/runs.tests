// Runs the whole command on a list, and reads back what it saved, as a storefront would. The
// reading shares no code with the program.
import csv
import server/scenarios { CommandResult, read_file, run_command, write_file }
import ./main

// A row of the catalog. It has a name and a pick for each of its product's menus, and a position
// too if it's sorted.
pub data Variant {
  handle: Text,
  title: Text,
  names: List<Text>,
  picks: List<Text>,
  positions: List<Text>,
  cells: Map<Text, Text>,  // By their columns' names.
}

pub data Run { summary: Text = "", variants: List<Variant> = [], report: Text = "" }

pub const values_header = "column,value,shown\n"

const menu_columns: List<Text> = [
  "product_handle", "product_title",
  "option1_name", "option1_value", "option2_name", "option2_value", "option3_name", "option3_value",
]

const position_columns: List<Text> = ["option1_position", "option2_position", "option3_position"]

pub fn Variant.cell(self, column: Str) -> Text { @cells.get(column) else panic("that's a column") }

pub fn Variant.sku(self) -> Text { @cell("sku") }

// Returns the cells of option1_name, option2_name and so on, or the like, without the blank ones at
// the end. A blank can't come before any other.
fn option_cells(cells: Map<Text, Text>, field: Str) -> List<Text> {
  all = List<Text>.filled_by(3, n => cells.get("option{n + 1}_{field}") else "")
  filled = all.filter(cell => not cell.is_empty())
  expect all[..filled.size] == filled
  filled
}

fn read_variant(header: [Text], row: [Text], is_sorted: Bool) -> Variant {
  cells = Map.of_pairs(List.filled_by(header.size, at => (header[at], row[at])))
  names = option_cells(cells, "name")
  picks = option_cells(cells, "value")
  positions = option_cells(cells, "position")
  expect picks.size == names.size and positions.size == if is_sorted { names.size } else { 0 }

  handle = cells.get("product_handle") else panic("that's a column")
  title = cells.get("product_title") else panic("that's a column")
  Variant { handle, title, names, picks, positions, cells }
}

// Checks that the run succeeds, and that the catalog has each of the list's rows unchanged. The
// flags may name values.csv, which holds `values`.
pub fn run(list: Str, flags: Str = "", values: Str = "") -> Run {
  is_sorted = flags.contains("--sort") or flags.contains("--values")
  added: List<Text> = if is_sorted { menu_columns + position_columns } else { menu_columns }
  var done = Run {}
  scenarios.run(main.main, autostart: false, files: [("items.csv", list)], () => {
    write_file("values.csv", values)
    outcome = run_command("items.csv --out new {flags}")
    expect outcome == CommandResult { stdout: outcome.stdout }

    rows = csv.rows(read_file("new/catalog.csv") else panic("it was saved"), ',')
    expect rows[0][..added.size] == added
    expect rows.map(row => copy row[added.size..]).sorted() == csv.rows(list, ',').sorted()
    done = Run {
      summary: outcome.stdout.trim_suffix("\n"),
      variants: rows[1..].map(row => read_variant(rows[0], row, is_sorted)),
      report: read_file("new/report.txt") else panic("it was saved"),
    }
  })

  done
}

// Returns the variants of each product.
pub fn Run.products(self) -> List<List<Variant>> {
  @variants.group_by(variant => variant.handle).values()
}

// Returns the summary, and then a line for each product, with its title and what `describe` makes
// of its variants.
pub fn Run.lines(self, describe: fn([Variant]) -> Text) -> List<Text> {
  [@summary] + @products().map(variants => "{variants[0].title}: {describe(variants)}")
}

// Returns the report's lines that are under a product.
pub fn Run.compromises(self) -> List<Text> {
  @report.lines().filter_map(line => line.strip_prefix("    ")).map(line => "{line}")
}

// Describes each product by its title and the names of its menus.
pub fn storefront(list: Str, flags: Str = "") -> List<Text> {
  run(list, flags).lines(variants => variants[0].names.join(", "))
}

// Describes each product by its title and its stock codes.
pub fn contents(list: Str, flags: Str = "") -> List<Text> {
  run(list, flags).lines(variants => variants.map(variant => variant.sku()).join(" "))
}
