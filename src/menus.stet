// Turns attributes into option menus, and combines them if there are too many.
import unicode
import ./limits { Limits, most_options }
import ./names { Names }
import ./partition { Partition }
import ./sheet { Item }
import ./varying { Varying }

// Storefronts don't accept an empty option value.
pub const blank_label = "Not specified"

// One or more attributes, in the file's order, that the shopper picks at once.
pub data Menu { parts: List<Varying>, values: Partition }

// A menu as the shopper sees it. It has a label for each class of the menu's values.
pub data Option { name: Text, labels: List<Text> }

// A name or label that needed a number, since another one looked the same.
pub data Renamed { wanted: Text, given: Text }

fn Menu.column(self) -> Size { @parts[0].attribute.column }

fn Menu.combined_with(self, other: Menu) -> Menu {
  Menu {
    parts: (@parts + other.parts).sorted_by(part => part.attribute.column),
    values: @values.along_with(other.values),
  }
}

// Removes the menu with the fewest values. In a tie, that's the later one.
fn take_shortest(edit menus: List<Menu>) -> Menu {
  claim menus.size == old menus.size - 1

  from_end = menus.map(menu => menu.values.count).reversed().find_min_by(count => count)
    else panic("there's a menu")
  menus.remove(menus.size - 1 - from_end)
}

// Returns how many ways there are to pick one value from each menu.
pub fn combinations(menus: [Menu]) -> i128 {
  require menus.size <= most_options

  var count: i128 = 1
  for menu in menus { count *= menu.values.count }
  count
}

// True if no item has some combination of these menus' values.
fn have_gaps(menus: [Menu]) -> Bool {
  if menus.size < 2 { return false }
  var sold = copy menus[0].values
  for menu in menus[1..] { sold = sold.along_with(menu.values) }
  sold.count < combinations(menus)
}

// Returns the positions of two menus that have gaps between them, the lower one first.
fn pair_with_gaps(menus: [Menu]) -> (Size, Size)? {
  for second in reverse 0..menus.size {
    for first in reverse 0..second {
      if have_gaps([menus[first], menus[second]]) { return (first, second) }
    }
  }

  none
}

// Returns the menus in the file's order. `kept` has the best options first, so those are the last
// to be combined in a tie.
pub fn arrange(kept: [Varying], limits: Limits) -> List<Menu> {
  claim result.size <= limits.max_options

  var menus = kept.map(each => Menu { parts: [each], values: each.values })
  loop {
    if limits.no_gaps and pair_with_gaps(menus) is some((first, second)) {
      other = menus.remove(second)
      menus[first] = menus[first].combined_with(other)
    } else if menus.size > limits.max_options or (limits.no_gaps and have_gaps(menus)) {
      shortest = take_shortest(edit menus)
      next_shortest = take_shortest(edit menus)
      menus.push(shortest.combined_with(next_shortest))
    } else {
      break
    }
  }

  menus.sorted_by(menu => menu.column())
}

// Returns a label for each of an attribute's values, spelled as in the first item that has it.
pub fn labels_of(part: Varying, items: [Item]) -> List<Text> {
  part.values.first_members().map(at => {
    cell: Text = unicode.trim(items[at].cells[part.attribute.column])
    if cell.is_empty() { blank_label } else { cell }
  })
}

// Joined names can clash, as "A / B" and "C" do with "A" and "B / C".
fn told_apart(wanted_names: [Text], edit renamed: List<Renamed>) -> List<Text> {
  claim result.size == wanted_names.size

  var names = Names()
  wanted_names.map(wanted => {
    given = names.reserve(wanted, number => "{wanted} ({number})")
    if given != wanted { renamed.push(Renamed { wanted, given }) }
    given
  })
}

// A combined menu lists only the combinations that some item has.
fn Menu.labels(self, items: [Item]) -> List<Text> {
  part_labels = @parts.map(part => labels_of(part, items))
  @values.first_members().map(at => {
    var words = List<Text>()
    for index, part in @parts { words.push(part_labels[index][part.values.classes[at]]) }
    words.join(" / ")
  })
}

pub fn Menu.attribute_names(self) -> List<Text> { @parts.map(part => part.attribute.name) }

pub fn options(menus: [Menu], items: [Item], edit renamed: List<Renamed>) -> List<Option> {
  claim result.size == menus.size

  names = told_apart(menus.map(menu => menu.attribute_names().join(" / ")), edit renamed)
  List.filled_by(menus.size, at => Option {
    name: names[at],
    labels: told_apart(menus[at].labels(items), edit renamed),
  })
}
