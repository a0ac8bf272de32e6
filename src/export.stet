// Writes the catalog as CSV, with a row for each variant. A row has the product's columns, and then
// all of the item's cells as they were in the flat list.
part proofs/export

import csv
import system { no_limit }
import ./catalog { Catalog }
import ./limits { Limits, most_options }
import ./product { Product, Variant }
import ./sheet { Item, Sheet }
import ./lengths

const added_columns: List<Text> = [
  "product_handle", "product_title",
  "option1_name", "option1_value", "option2_name", "option2_value", "option3_name", "option3_value",
]

// These follow the others if the catalog is sorted.
const position_columns: List<Text> = ["option1_position", "option2_position", "option3_position"]

fn catalog_columns(is_sorted: Bool) -> List<Text> {
  if is_sorted { added_columns + position_columns } else { added_columns }
}

pub type ReservedColumn { name: Text }

ReservedColumn is Shown {
  fn text(self) -> Text {
    "the catalog adds its own \"{@name}\" column, so the list can't have one"
  }
}

// This also catches a catalog that's passed in place of a flat list.
pub fn refuse_reserved_columns(columns: [Text], is_sorted: Bool) {
  for name in catalog_columns(is_sorted) {
    if sheet.find_column(columns, name) is not none { fail ReservedColumn { name } }
  }
}

fn position_cell(variant: Variant, n: Size) -> Text {
  claim result == if n < variant.positions.size { "{variant.positions[n]}" } else { "" }

  if variant.positions.get(n) is some(position) { "{position}" } else { "" }
}

pub spec fn row_of(parent: Product, variant: Variant, is_sorted: Bool) -> [Text] {
  names = parent.options.map(option => option.name)
  added: List<Text> = [
    parent.handle,
    parent.title,
    names.get(0) else "",
    variant.values.get(0) else "",
    names.get(1) else "",
    variant.values.get(1) else "",
    names.get(2) else "",
    variant.values.get(2) else "",
  ]
  positions: List<Text> = [
    position_cell(variant, 0),
    position_cell(variant, 1),
    position_cell(variant, 2),
  ]
  if is_sorted { added + positions + variant.item.cells } else { added + variant.item.cells }
}

pub spec fn rows_of(products: [Product], is_sorted: Bool) -> [List<Text>] {
  last = products.last() else return []
  rows_of(products[..products.size - 1], is_sorted)
    + last.variants.map(variant => row_of(last, variant, is_sorted))
}

// True if `text` is CSV that has the header, then a row for each variant, and nothing else.
pub spec fn is_csv_of(text: [u8], regrouped: Catalog, list: Sheet) -> Bool {
  opaque
  table = [catalog_columns(regrouped.is_sorted) + list.columns]
    + rows_of(regrouped.products, regrouped.is_sorted)
  csv.is_table(text, list.separator, no_limit) and sheet.spells(text, list.separator, table)
}

spec fn own_cells(cells: [Text], is_sorted: Bool) -> [Text] {
  added = added_columns.size + if is_sorted { position_columns.size } else { 0 }
  cells[min(added, cells.size)..]
}

spec fn picks_in(cells: [Text]) -> (Text?, Text?, Text?) {
  (cells.get(3), cells.get(5), cells.get(7))
}

spec fn rows_with(handle: Text, rows: [List<Text>]) -> [List<Text>] {
  rows.filter(cells => cells.get(0) == handle)
}

// True if a storefront with these limits can make the rows into one product's variants.
spec fn make_a_product(rows: [List<Text>], limits: Limits) -> Bool {
  rows.size <= limits.max_variants
    and rows.all_distinct(cells => picks_in(cells))
    and every cells in rows {
      every at in 2 + 2 * limits.max_options..added_columns.size { cells.get(at) == "" }
    }
    and every cells in rows {
      every n in 0..most_options {
        cells.get(3 + 2 * n) is some(value) and lengths.fits(value, limits.max_length)
      }
    }
}

// These two say what the spec promises in terms of the rows, since those are all that the
// storefront sees. First, they have the list's items, each just once and with its cells unchanged.
pub proof fn rows_have_the_list(regrouped: Catalog, list: Sheet) {
  require every item: Item { regrouped.copies_of(item) == list.items.count_of(item) }
  claim is_permutation(
    rows_of(regrouped.products, regrouped.is_sorted)
      .map(cells => own_cells(cells, regrouped.is_sorted)),
    list.items.map(item => item.cells),
  )

  rows_end_with_cells(regrouped.products, regrouped.is_sorted)
  permutation_map(items_of(regrouped.products), list.items, item => item.cells)
}

// Second, the rows that share a handle fit the limits, and no two have the same option values.
pub proof fn rows_fit_the_storefront(regrouped: Catalog, handle: Text) {
  claim make_a_product(
    rows_with(handle, rows_of(regrouped.products, regrouped.is_sorted)),
    regrouped.limits,
  )

  rows_go_by_handle(regrouped.products, handle, regrouped.is_sorted)
  if regrouped.products.find_where(each => each.handle == handle) is some(at) {
    product_rows_fit(regrouped.products[at], regrouped.limits, regrouped.is_sorted)
  }
}

fn row(parent: Product, variant: Variant, is_sorted: Bool) -> List<Text> {
  claim result.size >= added_columns.size and own_cells(result, is_sorted) == variant.item.cells
  claim result[0] == parent.handle
  claim every n in 0..most_options {
    result[3 + 2 * n] == if n < parent.options.size { variant.values[n] } else { "" }
  }

  claim if variant.values.size == parent.options.size {
    result == row_of(parent, variant, is_sorted)
  }

  var cells: List<Text> = [parent.handle, parent.title]
  for n in 0..most_options {
    is_used = n < parent.options.size
    cells.push(if is_used { parent.options[n].name } else { "" })
    cells.push(if is_used { variant.values[n] } else { "" })
  }

  if is_sorted {
    for n in 0..most_options { cells.push(position_cell(variant, n)) }
  }

  cells + variant.item.cells
}

spec fn has_written(writer: csv.Writer, separator: u8, table: [List<Text>]) -> Bool {
  not writer.escapes_formulas()
    and writer.separator_byte() == separator
    and every cells in table { cells.size > 0 }
    and csv.is_written_table(writer.pending_text(), table, separator, false)
}

fn write_row(edit writer: csv.Writer, cells: [Text], written: ProofOnly<List<List<Text>>>) {
  proved require cells.size > 0 and has_written(writer, writer.separator_byte(), written)
  claim has_written(writer, (old writer).separator_byte(), written + [cells])

  spec before = writer.pending_text()
  writer.write_row(cells)
  spec table = written + [cells]
  proof csv.written_table_grows(writer.pending_text(), before, table, written.size, writer)
}

pub fn to_csv(regrouped: Catalog, list: Sheet) -> Text {
  claim is_csv_of(result, regrouped, list)

  // The other kind of writer would put a ' before a stock code such as =A1, and cells mustn't
  // change.
  var writer = csv.Writer.for_programs(list.separator, line_ending: :lf)
  is_sorted = regrouped.is_sorted
  header = catalog_columns(is_sorted) + list.columns
  write_row(edit writer, header, proof_only([]))
  spec var written: List<List<Text>> = [header]
  for at, parent in regrouped.products {
    invariant has_written(writer, list.separator, written)
    invariant written == [header] + rows_of(regrouped.products[..at], is_sorted)

    spec before = written
    for index, variant in parent.variants {
      invariant has_written(writer, list.separator, written)
      invariant written
        == before + parent.variants[..index].map(done => row_of(parent, done, is_sorted))

      write_row(edit writer, row(parent, variant, is_sorted), proof_only(written))
      spec written = written + [row_of(parent, variant, is_sorted)]
    }
  }

  proof csv.written_table_reads_back(writer.pending_text(), written, list.separator, false)
  writer.take_text()
}
