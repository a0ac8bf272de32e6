// variants ITEMS --out FOLDER
//
// Reads the arguments, the flat list and any values file, and saves the results. No other module
// uses files.
import cli
import io
import system
import ./attributes { Attribute, Wishes }
import ./catalog { Catalog }
import ./export
import ./glossary { Glossary }
import ./limits { LengthLimit, Limits, OptionLimit, VariantLimit }
import ./report
import ./sheet { Headings, Item, Sheet }

// Regroups a flat product list (CSV) into parent products with option menus.
data Options {
  items: cli.File,
  out: cli.File,  // the folder for catalog.csv and report.txt
  max_options: OptionLimit = 3,  // the most options that a product may have
  max_variants: VariantLimit = 100,  // the most variants that a product may have
  max_length: LengthLimit?,  // cut each option value to this many characters
  no_gaps: Bool,  // combine options until every combination of the menus was sold
  sort: Bool,  // put each menu's values in order, and add their positions to the catalog
  values: cli.File?,  // sort, and show values as this CSV file says (column,value,shown)
  prefer: List<Text>,  // pick this column as an option ahead of others
  carry: List<Text>,  // copy this column, but never make it an option
  sku_column: Text = "sku",  // the column of stock codes
  style_column: Text = "style",  // the column to group by
  price_column: Text = "price",  // the column of prices
  quantity_column: Text = "quantity",  // the column of quantities
  title_column: Text?,  // the column of titles, if it isn't "title" or "name"
}

Options is cli.Cli {
  items as "ITEMS",
  out as "-o --out FOLDER",
  values as "--values FILE",
  prefer as "--prefer COLUMN",
  carry as "--carry COLUMN",
  sku_column as "--sku-column NAME",
  style_column as "--style-column NAME",
  price_column as "--price-column NAME",
  quantity_column as "--quantity-column NAME",
  title_column as "--title-column NAME"
}

data Results { catalog: Text, report: Text, summary: Text }

type Failure = bad_list(Text) | bad_command(Text) | not_saved(Text)

// True if `saved` is the CSV of a catalog that has just the items in `text`, words them as
// `values` does and keeps to the options. The claims on Catalog and Product say what else is true
// of every catalog.
spec fn is_catalog_for(saved: [u8], text: [u8], values: Glossary, options: Options) -> Bool {
  opaque
  any list: Sheet {
    any regrouped: Catalog {
      is_list_in(list, text, options)
        and every item in list.items { values.words(item, list.columns) }
        and export.is_csv_of(saved, regrouped, list)
        and every item: Item { regrouped.copies_of(item) == list.items.count_of(item) }
        and regrouped.limits.max_options == options.max_options
        and regrouped.limits.max_variants == options.max_variants
        and regrouped.limits.max_length == options.max_length
        and regrouped.limits.no_gaps == options.no_gaps
        and regrouped.is_sorted == (options.sort or options.values is not none)
        and any ranked: List<Attribute> {
          regrouped.chooses_from(ranked)
            and every attribute in ranked { attribute.is_allowed(list, options.carry) }
        }
    }
  }
}

spec fn is_list_in(list: Sheet, text: [u8], options: Options) -> Bool {
  list.is_read_from(text, Headings {
    sku: options.sku_column,
    style: options.style_column,
    price: options.price_column,
    quantity: options.quantity_column,
    title: options.title_column,
  })
}

fn convert(text: Str, values: Glossary, options: Options) -> Results {
  claim if succeeds { is_catalog_for(result.catalog, text, values, options) }

  headings = Headings {
    sku: options.sku_column,
    style: options.style_column,
    price: options.price_column,
    quantity: options.quantity_column,
    title: options.title_column,
  }

  is_sorted = options.sort or options.values is not none
  var list = sheet.read(text, headings)
  export.refuse_reserved_columns(list.columns, is_sorted)
  spec as_read = list
  values.reword(edit list)
  proof sheet.only_cells_are_read(as_read, list, text, headings)

  ranked = attributes.ranked(list, Wishes { prefer: options.prefer, carry: options.carry })
  values.check_columns(list.columns, ranked)
  limits = Limits {
    max_options: options.max_options,
    max_variants: options.max_variants,
    max_length: options.max_length,
    no_gaps: options.no_gaps,
  }

  regrouped = catalog.regroup(list, ranked, limits, is_sorted)
  prove is_list_in(list, text, options)
  prove every item in list.items { values.words(item, list.columns) }
  Results {
    catalog: export.to_csv(regrouped, list),
    report: report.write(regrouped, list, ranked),
    summary: report.summary(regrouped),
  }
}

fn catalog_in(folder: Path) -> Path { "{folder}/catalog.csv" }

fn report_in(folder: Path) -> Path { "{folder}/report.txt" }

fn bad_values(file: cli.File, reason: Str) -> Failure { :bad_command("{file.text()}: {reason}") }

fn refuse_to_overwrite(values: cli.File, folder: Path) {
  source = values.path()
  if io.is_same_file(source, catalog_in(folder)) or io.is_same_file(source, report_in(folder)) {
    fail bad_values(values, "the results would overwrite this file, so choose another --out")
  }
}

fn read_values(file: cli.File, folder: Path) -> Glossary {
  bytes = io.read(file.path()) catch e { fail Failure.bad_command("{e}") }

  // This comes ahead of the list's faults. `save` asks again, once it has made the folder.
  refuse_to_overwrite(file, folder) catch io.Error(e) { fail Failure.not_saved("{e}") }
  text = bytes.utf8() else fail bad_values(file, "the file isn't UTF-8")
  glossary.read(text) catch e { fail bad_values(file, "{e}") }
}

fn save(results: Results, folder: Path, source: Path, values: cli.File?) {
  catalog_path = catalog_in(folder)
  report_path = report_in(folder)
  io.make_folders(folder)
  _lock = io.lock("{folder}/")
  if io.is_same_file(source, catalog_path) or io.is_same_file(source, report_path) {
    fail Failure.bad_command("the results would overwrite the list, so choose another --out")
  }

  if values is some(file) { refuse_to_overwrite(file, folder) }

  // In this order, a run that's cut short can't leave a report beside another run's catalog.
  io.remove(report_path)
  io.save(catalog_path, results.catalog)
  io.save(report_path, results.report)
}

fn run(options: Options) {
  values = match options.values {
    some(file) => read_values(file, options.out.path())
    none => Glossary.empty()
  }

  bytes = io.read(options.items.path()) catch e { fail Failure.bad_command("{e}") }
  text = bytes.utf8() else fail Failure.bad_list("the file isn't UTF-8")
  results = convert(text, values, options) catch e {
    // These are wrong whatever the list has.
    if e is attributes.Conflict(_) | sheet.Problem(:shared_column) {
      fail Failure.bad_command("{e}")
    }

    fail Failure.bad_list("{e}")
  }

  save(results, options.out.path(), options.items.path(), options.values) catch io.Error(e) {
    fail Failure.not_saved("{e}")
  }

  Console.print(results.summary)
}

// Prints the message on standard error, with any control characters escaped, and returns the code.
fn report_error(exit_code: u8, message: Str) -> u8 {
  io.report(exit_code, "variants: {system.unquoted_line(message)}")
}

spec fn is_glossary_for(values: Glossary, options: Options) -> Bool {
  match options.values {
    some(file) => any io.read(from, _) returned text {
      from == file.path() and values.is_read_from(text)
    }
    none => values.entries.size == 0
  }
}

spec fn is_not_the_list(path: Path) -> Bool {
  any cli.read<Options>(_, _, _, _, _) returned options {
    io.is_same_file(first: options.items.path(), second: path) returned false
  }
}

spec fn is_not_the_values_file(path: Path) -> Bool {
  any cli.read<Options>(_, _, _, _, _) returned options {
    if options.values is some(file) {
      io.is_same_file(first: file.path(), second: path) returned false
    }
  }
}

fn main() -> u8 {
  // Apart from the report, all that's saved is a catalog for the list, the values file and the
  // options that were given.
  claim before io.save(path, saved, _) {
    any cli.read<Options>(_, _, _, _, _) returned options {
      path == report_in(options.out.path())
        or path == catalog_in(options.out.path()) and any io.read(from, _) returned text {
          from == options.items.path() and any values: Glossary {
            is_glossary_for(values, options) and is_catalog_for(saved, text, values, options)
          }
        }
    }
  }

  // A run that succeeds has saved both files.
  claim if result == 0 {
    any cli.read<Options>(_, _, _, _, _) returned options {
      any io.save(path, _, _) returned _ { path == catalog_in(options.out.path()) }
        and any io.save(path, _, _) returned _ { path == report_in(options.out.path()) }
    }
  }

  claim never uses files except [files.read, io.make_folders, io.lock, io.remove, io.save]

  // Nothing is removed but an earlier report.
  claim before io.remove(path, _) {
    any cli.read<Options>(_, _, _, _, _) returned options { path == report_in(options.out.path()) }
  }

  // The list is never replaced or removed.
  claim before io.save(path, _, _) { is_not_the_list(path) }
  claim before io.remove(path, _) { is_not_the_list(path) }

  // Nor is the values file.
  claim before io.save(path, _, _) { is_not_the_values_file(path) }
  claim before io.remove(path, _) { is_not_the_values_file(path) }

  // No file changes until the list has been accepted.
  claim before io.make_folders(_, _) { convert returned _ }
  claim before io.lock(_, _, _) { convert returned _ }
  claim before io.remove(_, _) { convert returned _ }
  claim before io.save(_, _, _) { convert returned _ }
  claim if result == 1 { save never called }

  options = cli.read<Options>("variants") catch e { return cli.report(e) }
  run(options) catch failure {
    return match failure {
      :bad_list(message) => report_error(1, "{options.items.text()}: {message}")
      :bad_command(message) => report_error(2, message)
      :not_saved(message) => report_error(3, message)
    }
  }

  0
}
