// Works out from NOTES.md how each generated list should be split, and checks that the report says
// so and that the catalog does it.
import server/scenarios
import ./trials { Item, OptionLimit, Trial, VariantLimit, agree, follows, plain }

// The items of one product, and the values that it was split off by.
data Part { items: List<Item>, shares: List<Text> }

fn printed(line: Str) -> Text { line.replace("\n", "\u{fffd}") }

fn spelling(item: Item, column: Str) -> Text {
  if item.value(column).is_empty() { "Not specified" } else { item.cell(column).trim() }
}

fn skus(items: [Item]) -> List<Text> { items.map(item => item.cell("sku")) }

fn styles_of(items: [Item]) -> List<List<Item>> {
  items
    .group_by(item => match item.value("style") {
      "" => "no style {item.cell("sku")}"
      else => item.value("style")
    })
    .values()
}

fn style_name(first: Item) -> Text {
  first.cell(if first.value("style").is_empty() { "sku" } else { "style" }).trim()
}

// Returns the attributes that aren't dropped, the best first.
fn options_for(trial: Trial, items: [Item]) -> List<Text> {
  var kept = trial.attributes()
    .filter(name => not follows(items, name, []))
    .sorted_by(name => (trial.tier(name), trial.prefer.find(name) else Int(name != "Color")))
  for name in kept.reversed() {
    rivals = kept.filter(other => other != name and trial.tier(other) <= trial.tier(name))
    if rivals.any(other => follows(items, name, [other])) { kept.retain(other => other != name) }
  }

  for name in kept.reversed() {
    others = kept.filter(other => other != name)
    if follows(items, name, others) { kept = others }
  }

  kept
}

// Returns the runs of an attribute's values that go together. A value is its first item.
fn runs_of(items: [Item], column: Text, limit: Int) -> List<List<Item>> {
  var runs = List<List<Item>>()
  for _, alike in items.group_by(item => item.value(column)) {
    if runs.last() is some(run) and in_run(items, column, run).size + alike.size <= limit {
      runs[runs.size - 1].push(alike[0])
    } else {
      runs.push([alike[0]])
    }
  }

  runs
}

fn in_run(items: [Item], column: Text, run: [Item]) -> List<Item> {
  items.filter(item => run.any(first => agree(item, first, [column])))
}

fn split(trial: Trial, whole: Part, limit: Int, edit lines: List<Text>) -> List<Part> {
  items = whole.items
  if items.size <= limit { return [whole] }

  column = options_for(trial, items).min_by(name => {
    sizes = runs_of(items, name, limit).map(run => in_run(items, name, run).size)
    (sizes.sum(size => size.ceil_div(limit)), sizes.any(size => size > limit))
  }) else panic("there are no lookalikes")

  runs = runs_of(items, column, limit)
  names = runs.map(run => {
    words = run.map(first => spelling(first, column))
    if words.size > 3 { "{words[0]} to {words[words.size - 1]}" } else { words.join(", ") }
  })

  within: Text = if whole.shares.is_empty() { "" } else { " in \"{whole.shares.join("; ")}\"" }
  into = "\"{names.join("\", \"")}\""
  lines.push("  Split {items.size} items{within} by {column} into {into}, since they're too many.")

  var parts = List<Part>()
  for at, run in runs {
    part = Part { items: in_run(items, column, run), shares: whole.shares + [names[at]] }
    parts.append(split(trial, part, limit, edit lines))
  }

  parts
}

// Returns the first of each set of lookalikes, then the second of each, and so on.
fn separate(trial: Trial, items: [Item], edit lines: List<Text>) -> List<List<Item>> {
  attributes = trial.attributes()
  var layers = List<List<Item>>()
  for at, item in items {
    alike = items.filter(other => agree(item, other, attributes))
    earlier = items[..at].count(other => agree(item, other, attributes))
    if earlier == 0 and alike.size > 1 {
      lines.push("  Separated {skus(alike).join(", ")}, since no attribute tells them apart.")
    }

    if earlier == layers.size { layers.push([]) }
    layers[earlier].push(item)
  }

  layers
}

fn words_in(title: Str) -> List<Text> {
  var spaced = plain(title)
  for mark in ",-/()\"".chars { spaced = spaced.replace("{mark}", " ") }
  spaced.words().map(word => "{word}")
}

// A title is the style or has only its items' words, and then it has the values of any split. A
// part whose items have no titles goes by those of the `undivided` items that it was split from.
fn check_title(title: Str, part: Part, undivided: [Item], style: Str) {
  shares: Text = if part.shares.is_empty() { "" } else { " ({part.shares.join("; ")})" }
  expect title.ends_with(shares)
  base = title.trim_suffix(shares)
  own = part.items.flat_map(item => words_in(item.cell("title")))
  known = if own.is_empty() {
    undivided.flat_map(item => words_in(item.cell("title")))
  } else {
    own
  }

  expect base == style or words_in(base).all(word => known.has(word))
  expect not base.is_blank()
}

// Returns what the report says between a style's name and its first product.
fn splits_in(report: Str, style: Str) -> List<Text> {
  lines = report.lines()
  start = lines.find("Style {style}") else return []
  end = lines[start..].find_where(line => line.starts_with("  Product ")) else panic("it has one")
  lines[start + 1..start + end].map(line => "{line}")
}

test "the report tells of each split, and the catalog has just those parts" (
  seed: u64,
  max_options: OptionLimit,
  max_variants: VariantLimit,
  no_gaps: Bool,
) with scenarios {
  trial = trials.run(seed, max_options, max_variants, no_gaps)
  products = trial.rows.group_by(row => row.handle).values()
  var next = 0
  for items in styles_of(trial.items) {
    style = style_name(items[0])
    var lines = List<Text>()
    layers = separate(trial, items, edit lines)
    for layer in layers {
      for part in split(trial, Part { items: layer, shares: [] }, max_variants, edit lines) {
        rows = products[next]
        next += 1
        expect skus(rows.map(row => row.item)) == skus(part.items)
        expect rows[0].names.flat_map(option => trials.attributes_in(option)).sorted()
          == options_for(trial, part.items).sorted()
        check_title(rows[0].title, part, layer, style)
      }
    }

    expect splits_in(trial.report, style) == lines.map(line => printed(line))
  }

  expect next == products.size
}
