// Checks the catalogs of generated lists against the spec's words, by comparing every pair of rows.
import server/scenarios
import ./trials {
  Mode, OptionLimit, Row, Trial, VariantLimit, agree, attributes_in, follows, plain,
}

// Each pick describes the item that it leads to, and means the same throughout its menu. It only
// has a number if another pick looks the same without one.
fn check_picks(rows: [Row]) {
  for row in rows {
    for n, option in row.names {
      columns = attributes_in(option)
      truth = columns
        .map(name => row.item.value(name))
        .map(value => if value.is_empty() { "not specified" } else { value[..] })
        .join(" / ")
      pick = plain(row.picks[n])
      expect pick == truth or pick.starts_with("{truth} (")
      if pick != truth { expect rows.any(other => plain(other.picks[n]) == truth) }
      for other in rows {
        expect (plain(other.picks[n]) == pick) == agree(row.item, other.item, columns)
      }
    }
  }
}

// Each attribute is either needed as an option, or doesn't vary, or is reported as dropped.
fn check_attributes(trial: Trial, rows: [Row], report_lines: [Text]) {
  items = rows.map(row => row.item)
  attributes = trial.attributes()
  used = rows[0].names.flat_map(option => attributes_in(option))
  expect used.all(name => attributes.has(name))
  for name in attributes {
    is_settled = follows(items, name, used.filter(other => other != name))
    varies = not follows(items, name, [])
    expect used.has(name) == not is_settled
    expect report_lines.any(line => line.starts_with("Dropped {name},")) == (varies and is_settled)
  }

  combined = rows[0].names.count(option => option.contains(" / "))
  expect report_lines.count(line => line.starts_with("Combined")) == combined
}

// No attribute is in a menu if those of better tiers tell the items apart. So a serial number gives
// way to the others, and they all give way to those that are preferred.
fn check_tiers(trial: Trial, rows: [Row]) {
  for name in rows[0].names.flat_map(option => attributes_in(option)) {
    better = trial.attributes().filter(other => trial.tier(other) < trial.tier(name))
    expect not follows(rows.map(row => row.item), "sku", better)
  }
}

// Each menu's positions run from 1 in its style's order, and the rows go by them.
fn check_positions(trial: Trial, rows: [Row]) {
  style = trial.style_of(rows[0].item)
  var positions = List.filled(rows.size, List<Int>())
  for option in rows[0].names {
    orders = attributes_in(option).map(name => (name, trial.order_of(style, name)))
    places = rows.map(
      row => orders.map(
        ((name, order)) => order.find(row.item.value(name)) else panic("the style has it")
      )
    )
    menu = Set.of(places).keys()
    for at, place in places { positions[at].push(menu.count(other => other <= place)) }
  }

  expect positions.is_sorted()
  for at, row in rows {
    expect row.positions == positions[at].map(position => "{position}")
  }
}

test "the catalog keeps the spec's promises" (
  seed: u64,
  max_options: OptionLimit,
  max_variants: VariantLimit,
  no_gaps: Bool,
) with scenarios {
  trial = trials.run(seed, max_options, max_variants, no_gaps, each(Mode.all))
  expect trial.rows.map(row => row.item.cells).sorted()
    == trial.items.map(item => item.cells).sorted()

  for handle, rows in trial.rows.group_by(row => row.handle) {
    first = rows[0]
    expect rows.size <= max_variants and first.names.size <= max_options
    expect rows.all(row => row.names == first.names and row.title == first.title)
    expect rows.all(row => agree(row.item, first.item, ["style"]))
    expect Set.of(rows.map(row => row.picks.map(pick => plain(pick)))).size == rows.size
    check_picks(rows)
    if trial.is_sorted { check_positions(trial, rows) }
    check_tiers(trial, rows)
    report_lines = trial.lines_about(handle)
    check_attributes(trial, rows, report_lines)

    var offered = 1
    for n in 0..first.names.size { offered *= Set.of(rows.map(row => row.picks[n])).size }
    if no_gaps { expect offered == rows.size }
    expect report_lines.any(line => line.starts_with("Listed only")) == (offered > rows.size)

    // A style is split only if it has to be, and then it's reported.
    style = trial.items.filter(
      item => not item.value("style").is_empty() and agree(item, first.item, ["style"])
    )
    if style.size > rows.size {
      expect style.size > max_variants or not follows(style, "sku", trial.attributes())
      expect not report_lines.is_empty()
    }
  }
}
