// Writes the catalog as CSV, with a row for each variant. A row has the product's columns, and then
// all of the item's cells as they were in the flat list.
import csv
import ./catalog { Catalog }
import ./limits { most_options }
import ./product { Product, Variant }
import ./sheet { Sheet }

const added_columns: List<Text> = [
  "product_handle", "product_title",
  "option1_name", "option1_value", "option2_name", "option2_value", "option3_name", "option3_value",
]

pub type ReservedColumn { name: Text }

ReservedColumn is Shown {
  fn text(self) -> Text {
    "the catalog adds its own \"{@name}\" column, so the list can't have one"
  }
}

// This also catches a catalog that's passed in place of a flat list.
pub fn refuse_reserved_columns(columns: [Text]) {
  for name in added_columns {
    if sheet.find_column(columns, name) is not none { fail ReservedColumn { name } }
  }
}

fn row(parent: Product, variant: Variant) -> List<Text> {
  claim result.size >= added_columns.size and result[added_columns.size..] == variant.item.cells
  claim result[0] == parent.handle
  claim every n in 0..most_options {
    result[3 + 2 * n] == if n < parent.options.size { variant.values[n] } else { "" }
  }

  var cells: List<Text> = [parent.handle, parent.title]
  for n in 0..most_options {
    is_used = n < parent.options.size
    cells.push(if is_used { parent.options[n].name } else { "" })
    cells.push(if is_used { variant.values[n] } else { "" })
  }

  cells + variant.item.cells
}

pub fn to_csv(regrouped: Catalog, list: Sheet) -> Text {
  // The other kind of writer would put a ' before a stock code such as =A1, and cells mustn't
  // change.
  var writer = csv.Writer.for_programs(list.separator, line_ending: :lf)
  writer.write_row(added_columns + list.columns)
  for parent in regrouped.products {
    for variant in parent.variants { writer.write_row(row(parent, variant)) }
  }

  writer.take_text()
}
