// Turns attributes into option menus, and combines them if there are too many.
import unicode
import ./limits { Limits, most_options }
import ./names { Names }
import ./partition { Partition }
import ./sheet { Item }
import ./varying { Varying, combines, differences }

// Storefronts don't accept an empty option value.
pub const blank_label = "Not specified"

// One or more attributes, in the file's order, that the shopper picks at once.
pub type Menu { pub readonly parts: List<Varying>, pub readonly values: Partition }
  // Two items get the same pick just when they agree on all of the menu's attributes.
  claim @parts.size > 0 and combines(@values, @parts, @values.classes.size)
  claim every part in @parts { part.values.classes.size == @values.classes.size }

// A menu as the shopper sees it. It has a label for each class of the menu's values.
pub data Option { name: Text, labels: List<Text> }

// A name or label that needed a number, since another one looked the same.
pub data Renamed { wanted: Text, given: Text }

fn Menu.column(self) -> Size { @parts[0].attribute.column }

pub spec fn Menu.is_made_from(self, kept: [Varying]) -> Bool {
  every part in @parts { kept.has(part) }
}

// Returns how many of the menus' attributes the items at i and j differ in.
pub spec fn differences_in(menus: [Menu], i: Int, j: Int) -> Int {
  menus.sum(menu => differences(menu.parts, i, j))
}

fn Menu.combined_with(self, other: Menu) -> Menu {
  claim every part in result.parts { @parts.has(part) or other.parts.has(part) }
  claim every i: Int {
    every j: Int {
      differences(result.parts, i, j) == differences(@parts, i, j) + differences(other.parts, i, j)
    }
  }

  Menu {
    parts: (@parts + other.parts).sorted_by(part => part.attribute.column),
    values: @values.along_with(other.values),
  }
}

// Removes the menu with the fewest values. In a tie, that's the later one.
fn take_shortest(edit menus: List<Menu>) -> Menu {
  claim menus.size == old menus.size - 1
  claim (old menus).has(result) and every menu in menus { (old menus).has(menu) }
  claim every i: Int {
    every j: Int {
      differences_in(menus, i, j) + differences(result.parts, i, j)
        == differences_in(old menus, i, j)
    }
  }

  from_end = menus.map(menu => menu.values.count).reversed().find_min_by(count => count)
    else panic("there's a menu")
  menus.remove(menus.size - 1 - from_end)
}

// Returns how many ways there are to pick one value from each menu.
pub fn combinations(menus: [Menu]) -> i128 {
  require menus.size <= most_options

  var count: i128 = 1
  for menu in menus { count *= menu.values.count }
  count
}

// True if no item has some combination of these menus' values.
fn have_gaps(menus: [Menu]) -> Bool {
  if menus.size < 2 { return false }
  var sold = copy menus[0].values
  for menu in menus[1..] { sold = sold.along_with(menu.values) }
  sold.count < combinations(menus)
}

// Returns the positions of two menus that have gaps between them, the lower one first.
fn pair_with_gaps(menus: [Menu]) -> (Size, Size)? {
  claim if result is some((first, second)) { first < second < menus.size }

  for second in reverse 0..menus.size {
    for first in reverse 0..second {
      if have_gaps([menus[first], menus[second]]) { return (first, second) }
    }
  }

  none
}

// Returns the menus in the file's order. `kept` has the best options first, so those are the last
// to be combined in a tie.
pub fn arrange(kept: [Varying], limits: Limits) -> List<Menu> {
  claim result.size <= limits.max_options

  // The menus have the attributes that were kept, and each of them just once.
  claim every menu in result { menu.is_made_from(kept) }
  claim every i: Int {
    every j: Int { differences_in(result, i, j) == differences(kept, i, j) }
  }

  var menus = kept.map(each => Menu { parts: [each], values: each.values })
  loop {
    invariant every menu in menus { menu.is_made_from(kept) }
    invariant every i: Int {
      every j: Int { differences_in(menus, i, j) == differences(kept, i, j) }
    }

    if limits.no_gaps and pair_with_gaps(menus) is some((first, second)) {
      other = menus.remove(second)
      menus[first] = menus[first].combined_with(other)
    } else if menus.size > limits.max_options or (limits.no_gaps and have_gaps(menus)) {
      shortest = take_shortest(edit menus)
      next_shortest = take_shortest(edit menus)
      menus.push(shortest.combined_with(next_shortest))
    } else {
      break
    }
  }

  menus.sorted_by(menu => menu.column())
}

// Returns a label for each of an attribute's values, spelled as in the first item that has it.
pub fn labels_of(part: Varying, items: [Item]) -> List<Text> {
  part.values.first_members().map(at => {
    cell: Text = unicode.trim(items[at].cells[part.attribute.column])
    if cell.is_empty() { blank_label } else { cell }
  })
}

// Joined names can clash, as "A / B" and "C" do with "A" and "B / C".
fn told_apart(wanted_names: [Text], edit renamed: List<Renamed>) -> List<Text> {
  claim result.size == wanted_names.size
  claim names.all_differ(result)

  var used = Names(), given_names = List<Text>()
  for at, wanted in wanted_names {
    invariant given_names.size == at and names.all_differ(given_names)
    invariant every given in given_names { used.is_taken(given) }

    given = used.reserve(wanted, number => "{wanted} ({number})")
    if given != wanted { renamed.push(Renamed { wanted, given }) }
    given_names.push(given)
  }

  given_names
}

// A combined menu lists only the combinations that some item has.
fn Menu.labels(self, items: [Item]) -> List<Text> {
  claim result.size == @values.count

  part_labels = @parts.map(part => labels_of(part, items))
  @values.first_members().map(at => {
    var words = List<Text>()
    for index, part in @parts { words.push(part_labels[index][part.values.classes[at]]) }
    words.join(" / ")
  })
}

pub fn Menu.attribute_names(self) -> List<Text> { @parts.map(part => part.attribute.name) }

pub spec fn Option.shows(self, menu: Menu) -> Bool {
  @labels.size == menu.values.count and names.all_differ(@labels)
}

pub fn options(menus: [Menu], items: [Item], edit renamed: List<Renamed>) -> List<Option> {
  claim result.size == menus.size
  claim every n, option in result { option.shows(menus[n]) }

  option_names = told_apart(menus.map(menu => menu.attribute_names().join(" / ")), edit renamed)
  var shown = List<Option>()
  for at, menu in menus {
    invariant shown.size == at and every n, option in shown { option.shows(menus[n]) }

    labels = told_apart(menu.labels(items), edit renamed)
    shown.push(Option { name: option_names[at], labels })
  }

  shown
}
