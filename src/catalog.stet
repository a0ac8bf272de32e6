// Regroups a whole flat list into parent products.
import unicode
import ./attributes { Attribute, has_no_lookalikes }
import ./limits { Limits }
import ./lookalikes { Lookalikes }
import ./names { Names, Request }
import ./order { Order }
import ./partition { Partition }
import ./product { Product }
import ./sheet { Item, Layout, Sheet }
import ./spelling
import ./split { Split }
import ./titles

// A style became the catalog's products from `start` up to `end`.
pub data Style {
  name: Text,
  separated: List<Lookalikes>,
  splits: List<Split>,
  start: Size,
  end: Size,
}

pub type Catalog {
  pub readonly limits: Limits,
  pub readonly is_sorted: Bool,
  pub readonly products: List<Product> = [],
  pub readonly styles: List<Style> = [],
  handles: Names,
}
  // Every product fits the storefront's limits.
  claim every each in @products {
    each.options.size <= @limits.max_options and each.variants.size <= @limits.max_variants
  }
  claim every each in @products {
    every option in each.options { option.keeps_to(@limits.max_length) }
  }
  // If the storefront offers every combination of a product's menus, each of them was sold.
  claim every each in @products {
    if @limits.no_gaps { product.has_no_gaps(each.variants, each.options) }
  }
  // If it's sorted, each menu's positions run from 1 with no gaps, one for each of its values.
  claim every each in @products {
    if @is_sorted { product.are_positioned(each.variants, each.options) }
  }
  // No two products share a handle, or the storefront would merge them.
  claim @products.all_distinct(each => each.handle)
  claim every each in @products { @handles.is_taken(each.handle) }

// Returns how many of the catalog's variants are this item.
pub spec fn Catalog.copies_of(self, item: Item) -> Int {
  @products.sum(each => each.items().count_of(item))
}

// True if each option is made from some of these attributes, and is named after them.
pub spec fn Catalog.chooses_from(self, ranked: [Attribute]) -> Bool {
  every each in @products {
    every option in each.options { option.is_named_from(ranked) }
  }
}

// An item with no style is a style by itself.
fn group_by_style(items: [Item], column: Size) -> List<List<Item>> {
  claim every item: Item {
    result.sum(group => group.count_of(item)) == items.count_of(item)
  }

  styles = Partition.by(items.size, at => {
    style = spelling.key(items[at].cells[column])
    (style, if style.is_empty() { at } else { 0 })
  })

  styles.groups(items)
}

fn style_name(first: Item, layout: Layout) -> Text {
  style = first.cells[layout.style]
  unicode.trim(if sheet.is_blank(style) { first.cells[layout.sku] } else { style })
}

fn title_of(items: [Item], layout: Layout, ranked: [Attribute]) -> Text? {
  titles.shared_title(items, try layout.title, ranked)
}

fn has_a_title(items: [Item], layout: Layout) -> Bool {
  layout.title is some(column) and items.any(item => not sheet.is_blank(item.cells[column]))
}

fn Catalog.add_product(
  edit self,
  style: Str,
  title: Str,
  part: split.Part,
  ranked: [Attribute],
  edit order: Order,
) {
  proved require 0 < part.items.size <= @limits.max_variants
    and has_no_lookalikes(part.items, ranked)
  proved require order.is_sorted == @is_sorted
  claim order.is_sorted == old order.is_sorted
  claim @limits == old @limits and @is_sorted == old @is_sorted
  claim if (old self).chooses_from(ranked) { @chooses_from(ranked) }
  claim every item: Item {
    @copies_of(item) == (old self).copies_of(item) + part.items.count_of(item)
  }

  shares = part.name()
  full_title: Text = if part.shares.is_empty() { title } else { "{title} ({shares})" }
  wanted = titles.handle("{style} {shares}")
  handle = @handles.reserve(Request { name: wanted }, number => "{wanted}-{number}").name
  @products.push(
    product.build(handle, full_title, part.items, part.hidden, ranked, @limits, edit order)
  )
}

fn Catalog.add_style(edit self, items: [Item], layout: Layout, ranked: [Attribute]) {
  claim @limits == old @limits and @is_sorted == old @is_sorted
  claim if (old self).chooses_from(ranked) { @chooses_from(ranked) }
  claim every item: Item {
    @copies_of(item) == (old self).copies_of(item) + items.count_of(item)
  }

  name = style_name(items[0], layout)
  start = @products.size
  var order = if @is_sorted { Order.sorted(items) } else { Order.as_listed() }
  var separated = List<Lookalikes>(), splits = List<Split>()
  groups = lookalikes.separate(items, layout.title, ranked, edit separated)
  for at, group in groups {
    invariant if (old self).chooses_from(ranked) { @chooses_from(ranked) }
    invariant every item: Item {
      @copies_of(item) == (old self).copies_of(item) + groups[..at].sum(done => done.count_of(item))
    }

    title = title_of(group, layout, ranked) else name
    parts = split.fit(group, ranked, @limits, edit order, edit splits)
    spec before = self
    for index, part in parts {
      invariant every item: Item {
        @copies_of(item) == before.copies_of(item) + split.copies_in(parts[..index], item)
      }

      own_title = if has_a_title(part.items, layout) { title } else { name }
      @add_product(name, own_title, part, ranked, edit order)
    }
  }

  @styles.push(Style { name, separated, splits, start, end: @products.size })
}

pub fn regroup(
  list: Sheet,
  ranked: [Attribute],
  limits: Limits,
  is_sorted: Bool = false,
) -> Catalog {
  claim result.limits == limits and result.is_sorted == is_sorted and result.chooses_from(ranked)

  // Each item of the list is a variant exactly once, and nothing else is.
  claim every item: Item { result.copies_of(item) == list.items.count_of(item) }

  styles = group_by_style(list.items, list.layout.style)
  own_handles =
    styles.map(items => Request { name: titles.handle(style_name(items[0], list.layout)) })
  var catalog = Catalog { limits, is_sorted, handles: Names(own_handles) }
  for at, items in styles {
    invariant every item: Item {
      catalog.copies_of(item) == styles[..at].sum(done => done.count_of(item))
    }

    catalog.add_style(items, list.layout, ranked)
  }

  catalog
}
