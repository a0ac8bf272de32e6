// Describes each compromise for the shop's owner.
import printf
import ./attributes { Attribute }
import ./catalog { Catalog, Style }
import ./lookalikes { Lookalikes }
import ./product { Compromise, Product }
import ./sheet { Layout, Sheet }
import ./split { Split }
import ./wording

fn quoted(names: [Text]) -> List<Text> { names.map(name => "\"{name}\"") }

fn describe_lookalikes(alike: Lookalikes, layout: Layout) -> Text {
  skus = alike.items.map(item => item.cells[layout.sku]).join(", ")
  "Separated {skus}, since no attribute tells them apart."
}

fn describe_split(split: Split) -> Text {
  within: Text = if split.within.is_empty() { "" } else { " in \"{split.within.join("; ")}\"" }
  parts = quoted(split.shares).join(", ")
  "Split {split.size} items{within} by {split.attribute} into {parts}, since they're too many."
}

fn describe(compromise: Compromise) -> Text {
  match compromise {
    :hidden(hidden) => "Hid {hidden.name}, which is always \"{hidden.value}\" here."
    :dropped(dropped) =>
      "Dropped {dropped.name}, which follows from {dropped.follows_from.join(" and ")}."
    :combined(names) => "Combined {names.join(" and ")} into one option."
    :blank(attribute, items) => "Showed a blank {attribute} as \"{wording.blank_label}\" for {items.with_noun("item", "items")}."
    :respelled(attribute, written, shown) => "Showed the {attribute} \"{written}\" as \"{shown}\"."
    :renamed(renamed) => "Renamed \"{renamed.wanted}\" to \"{renamed.given}\", since it was taken."
    :shortened(shortened) => "Shortened \"{shortened.whole}\" to \"{shortened.given}\"."
    :gaps(sold, possible) =>
      "Listed only {sold} of the menus' {possible} combinations, since the rest aren't in the list."
  }
}

fn heading(each: Product) -> Text {
  options = each.options.map(option => "{option.name} ({option.labels.size})").join(", ")
  variants = each.variants.size.with_noun("variant", "variants")
  "Product {each.handle}: {variants}{if options.is_empty() { "" } else { " by " }}{options}"
}

fn count_compromises(style: Style, products: [Product]) -> Int {
  in_products = products[style.start..style.end].sum(each => each.compromises.size)
  style.separated.size + style.splits.size + in_products
}

pub fn summary(regrouped: Catalog) -> Text {
  items = regrouped.products.sum(each => each.variants.size).with_noun("item", "items")
  styles = regrouped.styles.size.with_noun("style", "styles")
  products = regrouped.products.size.with_noun("product", "products")
  compromises = regrouped.styles.sum(style => count_compromises(style, regrouped.products))
  "{items} in {styles} became {products}, with {compromises.with_noun("compromise", "compromises")}."
}

// Lists the columns that were never considered, since the owner may have expected one as an option.
fn carried_columns(list: Sheet, ranked: [Attribute]) -> List<Text> {
  others = Set.of(list.layout.required_columns() + ranked.map(attribute => attribute.column))
  var names = List<Text>()
  for column in 0..list.columns.size {
    if not others.has(column) { names.push(list.column_name(column)) }
  }

  names
}

pub fn write(regrouped: Catalog, list: Sheet, ranked: [Attribute]) -> Text {
  options = regrouped.limits.max_options.with_noun("option", "options")
  variants = regrouped.limits.max_variants.with_noun("variant", "variants")
  var lines: List<Text> = [summary(regrouped), "A product may have {options} and {variants}."]
  if regrouped.limits.no_gaps {
    lines.push("Every combination of its menus has to be in the list.")
  }

  carried = carried_columns(list, ranked)
  if not carried.is_empty() {
    lines.push("Copied, but never an option: {carried.join(", ")}.")
  }

  for style in regrouped.styles {
    if count_compromises(style, regrouped.products) == 0 { continue }
    lines.append(["", "Style {style.name}"])
    for alike in style.separated { lines.push("  {describe_lookalikes(alike, list.layout)}") }
    for each in style.splits { lines.push("  {describe_split(each)}") }
    for each in regrouped.products[style.start..style.end] {
      lines.push("  {heading(each)}")
      for compromise in each.compromises { lines.push("    {describe(compromise)}") }
    }
  }

  // A cell may hold a line break or a terminal's escape code.
  lines.map(line => "{printf.replace_control_chars(line)}\n").join("")
}
