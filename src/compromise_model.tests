// A slow model of the rules in README.md and NOTES.md. It works out what compromises each generated
// list needs, and checks that the report has just those and that the catalog makes them.
import server/scenarios
import ./trials {
  Item, Mode, OptionLimit, Row, Trial, VariantLimit, agree, attributes_in, follows, plain, printed,
  words_in,
}

// The items of one product, and the values and columns that it was split off by.
data Part { items: List<Item>, shares: List<Text> = [], split_by: List<Text> = [] }

fn spelling(item: Item, column: Str) -> Text {
  if item.value(column).is_empty() { "Not specified" } else { item.word(column).trim() }
}

fn skus(items: [Item]) -> List<Text> { items.map(item => item.cell("sku")) }

fn styles_of(items: [Item]) -> List<List<Item>> {
  items
    .group_by(item => match item.value("style") {
      "" => "no style {item.cell("sku")}"
      else => item.value("style")
    })
    .values()
}

fn style_name(first: Item) -> Text {
  first.cell(if first.value("style").is_empty() { "sku" } else { "style" }).trim()
}

// Returns the attributes that aren't dropped, the best first.
fn options_for(trial: Trial, items: [Item]) -> List<Text> {
  var kept = trial.attributes()
    .filter(name => not follows(items, name, []))
    .sorted_by(name => (trial.tier(name), trial.prefer.find(name) else Int(name != "Color")))
  for name in kept.reversed() {
    rivals = kept.filter(other => other != name and trial.tier(other) <= trial.tier(name))
    if rivals.any(other => follows(items, name, [other])) { kept.retain(other => other != name) }
  }

  for name in kept.reversed() {
    others = kept.filter(other => other != name)
    if follows(items, name, others) { kept = others }
  }

  kept
}

// Returns the runs of an attribute's values that go together. A value is its first item.
fn runs_of(trial: Trial, items: [Item], column: Text, limit: Int) -> List<List<Item>> {
  var runs = List<List<Item>>(), groups = items.group_by(item => item.value(column)).values()
  if trial.is_sorted {
    order = trial.order_of(trial.style_of(items[0]), column)
    groups = order.flat_map(value => groups.filter(alike => alike[0].value(column) == value))
  }

  for alike in groups {
    if runs.last() is some(run) and in_run(items, column, run).size + alike.size <= limit {
      runs[runs.size - 1].push(alike[0])
    } else {
      runs.push([alike[0]])
    }
  }

  runs
}

fn in_run(items: [Item], column: Text, run: [Item]) -> List<Item> {
  items.filter(item => run.any(first => agree(item, first, [column])))
}

fn split(trial: Trial, whole: Part, limit: Int, edit lines: List<Text>) -> List<Part> {
  items = whole.items
  if items.size <= limit { return [whole] }

  column = options_for(trial, items).min_by(name => {
    sizes = runs_of(trial, items, name, limit).map(run => in_run(items, name, run).size)
    (sizes.sum(size => size.ceil_div(limit)), sizes.any(size => size > limit))
  }) else panic("there are no lookalikes")

  runs = runs_of(trial, items, column, limit)
  names = runs.map(run => {
    words = run.map(first => spelling(first, column))
    if words.size > 3 {
      "{words[..2].join(", ")} and {words[2..].size} more"
    } else {
      words.join(", ")
    }
  })

  within: Text = if whole.shares.is_empty() { "" } else { " in \"{whole.shares.join("; ")}\"" }
  into = "\"{names.join("\", \"")}\""
  lines.push("  Split {items.size} items{within} by {column} into {into}, since they're too many.")

  var parts = List<Part>()
  for at, run in runs {
    part = Part {
      items: in_run(items, column, run),
      shares: whole.shares + [names[at]],
      split_by: whole.split_by + [column],
    }

    parts.append(split(trial, part, limit, edit lines))
  }

  parts
}

// Each set of items with equal titles joins the first group that has no lookalike of any of them.
fn separate(trial: Trial, items: [Item], edit lines: List<Text>) -> List<List<Item>> {
  attributes = trial.attributes()
  designs = trial.designs(items)
  var sets = Map<(List<Text>, Int), List<Item>>()
  for at, item in items {
    alike = items.filter(other => agree(item, other, attributes))
    if alike[0] == item and alike.size > 1 {
      lines.push("  Separated {skus(alike).join(", ")}, since no attribute tells them apart.")
    }

    var earlier = 0
    for before, other in items[..at] {
      if designs[before] == designs[at] and agree(item, other, attributes) { earlier += 1 }
    }

    sets.get_or_insert((designs[at], earlier), []).push(item)
  }

  var groups = List<List<Item>>()
  for _, set in sets {
    match groups.find_where(group => not group.any(a => set.any(b => agree(a, b, attributes)))) {
      some(at) => groups[at].extend(set)
      none => groups.push(set)
    }
  }

  groups.map(group => items.filter(item => group.has(item)))
}

// A title is the style or has only its items' words, and then it has the values of any split.
fn check_title(title: Str, part: Part, style: Str) {
  shares: Text = if part.shares.is_empty() { "" } else { " ({part.shares.join("; ")})" }
  expect title.ends_with(shares)
  base = title.trim_suffix(shares)
  known = part.items.flat_map(item => item.title_words())
  expect base == style or words_in(plain(base)).all(word => known.has(word))
  expect not base.is_blank()
}

// Returns the lines about the attributes that varied in `whole`, and that the split has hidden.
fn hidden_in(trial: Trial, part: Part, whole: [Item]) -> List<Text> {
  first = part.items[0]
  trial.attributes()
    .filter(name => not follows(whole, name, []) and follows(part.items, name, []))
    .filter(name => not first.value(name).is_empty() and not part.split_by.has(name))
    .map(name => printed("Hid {name}, which is always \"{spelling(first, name)}\" here."))
}

// Whatever varied before the split is still in the part's menus, its name or the report, unless
// it's blank there.
fn check_nothing_is_lost(trial: Trial, rows: [Row], whole: [Item]) {
  menus = rows[0].names.flat_map(option => attributes_in(option))
  lines = trial.lines_about(rows[0].handle)
  for name in trial.attributes().filter(each => not follows(whole, each, [])) {
    expect menus.has(name)
      or lines.any(line => line.contains(" {name}, which "))
      or rows.all(row => plain(rows[0].title).contains(row.item.value(name)))
  }
}

// Undoes any sorting of a product's rows. promises.tests checks their order then.
fn as_listed(trial: Trial, rows: [Row]) -> List<Row> {
  if not trial.is_sorted { return rows }
  rows.sorted_by(row => trial.items.find(row.item) else panic("it's in the list"))
}

// Returns what the report says between a style's name and its first product.
fn splits_in(report: Str, style: Str) -> List<Text> {
  lines = report.lines()
  start = lines.find("Style {style}") else return []
  end = lines[start..].find_where(line => line.starts_with("  Product ")) else panic("it has one")
  lines[start + 1..start + end].map(line => "{line}")
}

test "the report tells of each split, and the catalog has just those parts" (
  seed: u64,
  max_options: OptionLimit,
  max_variants: VariantLimit,
  no_gaps: Bool,
) with scenarios {
  trial = trials.run(seed, max_options, max_variants, no_gaps, each(Mode.all))
  products = trial.rows.group_by(row => row.handle).values()
  var next = 0
  for items in styles_of(trial.items) {
    style = style_name(items[0])
    var lines = List<Text>()
    groups = separate(trial, items, edit lines)
    for group in groups {
      for part in split(trial, Part { items: group }, max_variants, edit lines) {
        rows = as_listed(trial, products[next])
        next += 1
        expect skus(rows.map(row => row.item)) == skus(part.items)
        expect rows[0].names.flat_map(option => attributes_in(option)).sorted()
          == options_for(trial, part.items).sorted()
        check_title(rows[0].title, part, style)
        check_nothing_is_lost(trial, rows, group)

        // The lines about what's hidden come first, and there are no others.
        hidden = hidden_in(trial, part, group)
        told = trial.lines_about(rows[0].handle)
        expect told.filter(line => line.starts_with("Hid")) == hidden
        expect hidden.is_empty() or told[1..=hidden.size] == hidden
      }
    }

    expect splits_in(trial.report, style) == lines.map(line => printed(line))
  }

  expect next == products.size
}

fn shown(items: [Item], item: Item, column: Text) -> Text {
  spelling(
    items.first_where(other => agree(item, other, [column])) else panic("it's there"),
    column,
  )
}

// Returns the lines about the cells of a column that aren't shown as they were written.
fn respellings(items: [Item], column: Text) -> List<Text> {
  var lines = List<Text>()
  for item in items {
    written = item.cell(column).trim()
    label = shown(items, item, column)
    if not item.value(column).is_empty() and written != label {
      lines.push_unique("Showed the {column} \"{written}\" as \"{label}\".")
    }
  }

  blanks = items.count(item => item.value(column).is_empty())
  if blanks > 0 {
    count = blanks.with_noun("item", "items")
    lines.push("Showed a blank {column} as \"Not specified\" for {count}.")
  }

  lines
}

// Returns a product's heading, and its compromises apart from attributes that are dropped or
// hidden.
fn account_of(rows: [Row]) -> List<Text> {
  items = rows.map(row => row.item)
  var menus = List<Text>(), lines = List<Text>(), renamed = List<Text>(), offered = 1
  for n, option in rows[0].names {
    size = Set.of(rows.map(row => row.picks[n])).size
    offered *= size
    menus.push("{option} ({size})")
    columns = attributes_in(option)
    if columns.size > 1 {
      lines.push("Combined {columns.join(" and ")} into one option.")
    }

    for column in columns { lines.append(respellings(items, column)) }
    for _, alike in rows.group_by(row => row.picks[n]) {
      row = alike[0]
      wanted = columns.map(column => shown(items, row.item, column)).join(" / ")
      if row.picks[n] != wanted {
        renamed.push("Renamed \"{wanted}\" to \"{row.picks[n]}\", since it was taken.")
      }
    }
  }

  if offered > rows.size {
    listed = "{rows.size} of the menus' {offered} combinations"
    lines.push("Listed only {listed}, since the rest aren't in the list.")
  }

  by: Text = if menus.is_empty() { "" } else { " by {menus.join(", ")}" }
  heading = "Product {rows[0].handle}: {rows.size.with_noun("variant", "variants")}{by}"
  ([heading] + lines + renamed).map(line => printed(line))
}

// What a dropped attribute is said to follow from is in the menus, is enough, and is all needed.
fn check_dropped(line: Str, rows: [Row]) {
  words = line.trim_suffix(".").replace(",", "").words().map(word => "{word}")
  sources = words[5..].filter(word => word != "and")
  expect line == "Dropped {words[1]}, which follows from {sources.join(" and ")}."

  items = rows.map(row => row.item)
  expect follows(items, words[1], sources)
  for source in sources {
    expect rows[0].names.any(option => attributes_in(option).has(source))
    expect not follows(items, words[1], sources.filter(other => other != source))
  }
}

test "the report gives each product's compromises, and counts them all" (
  seed: u64,
  max_options: OptionLimit,
  max_variants: VariantLimit,
  no_gaps: Bool,
) with scenarios {
  trial = trials.run(seed, max_options, max_variants, no_gaps, each(Mode.all))
  products = trial.rows.group_by(row => row.handle)
  for handle, rows in products {
    lines = trial.lines_about(handle).filter(line => not line.starts_with("Hid"))
    account = account_of(as_listed(trial, rows))
    if lines.is_empty() and account.size == 1 { continue }  // Its style may have no compromises.
    expect lines.filter(line => not line.starts_with("Dropped")) == account
    for line in lines.filter(line => line.starts_with("Dropped")) { check_dropped(line, rows) }
  }

  report = trial.report.lines()
  found = report.count(line => line.starts_with("  ") and not line.starts_with("  Product "))
  items = trial.items.size.with_noun("item", "items")
  styles = styles_of(trial.items).size.with_noun("style", "styles")
  made = products.size.with_noun("product", "products")
  compromises = found.with_noun("compromise", "compromises")
  options = max_options.with_noun("option", "options")
  var top: List<Text> = [
    "{items} in {styles} became {made}, with {compromises}.",
    "A product may have {options} and {max_variants.with_noun("variant", "variants")}.",
  ]

  if no_gaps {
    top.push("Every combination of its menus has to be in the list.")
  }

  carried = trials.optional_columns.filter(name => not trial.attributes().has(name))
  if not carried.is_empty() {
    top.push("Copied, but never an option: {carried.join(", ")}.")
  }

  expect report[..report.find("") else report.size].join("\n") == top.join("\n")
}
