// Lemmas that take what's known of a catalog's products to its rows.
part of export

spec fn items_of(products: [Product]) -> [Item] {
  claim every item: Item {
    result.count_of(item) == products.sum(each => each.items().count_of(item))
  }

  last = products.last() else return []
  items_of(products[..products.size - 1]) + last.items()
}

proof fn rows_end_with_cells(products: [Product], is_sorted: Bool) {
  claim rows_of(products, is_sorted).map(row => own_cells(row, is_sorted))
    == items_of(products).map(item => item.cells)
  decreases products.size

  if products.last() is some(last) {
    rows_end_with_cells(products[..products.size - 1], is_sorted)
  }
}

// The rows with a handle are those of the one product that has it.
proof fn rows_go_by_handle(products: [Product], handle: Text, is_sorted: Bool) {
  require products.all_distinct(each => each.handle)
  claim every each in products {
    if each.handle == handle {
      rows_with(handle, rows_of(products, is_sorted))
        == each.variants.map(variant => row_of(each, variant, is_sorted))
    }
  }

  claim products.any(each => each.handle == handle)
    or rows_with(handle, rows_of(products, is_sorted)).size == 0
  decreases products.size

  if products.last() is some(last) {
    rows_go_by_handle(products[..products.size - 1], handle, is_sorted)
    own = last.variants.map(variant => row_of(last, variant, is_sorted))
    prove every cells in own { cells.get(0) == last.handle }
  }
}

proof fn product_rows_fit(parent: Product, limits: Limits, is_sorted: Bool) {
  require parent.options.size <= limits.max_options, parent.variants.size <= limits.max_variants
  require every option in parent.options { option.keeps_to(limits.max_length) }
  claim make_a_product(parent.variants.map(variant => row_of(parent, variant, is_sorted)), limits)
}
