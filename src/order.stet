// Orders each attribute's values once for a whole style, so that all of its products agree.
import ./attributes { Attribute }
import ./scales
import ./sheet { Item }
import ./spelling

pub type Order {
  pub readonly is_sorted: Bool,
  places: Map<Size, Map<Text, Size>>,  // For a column, the place of each spelling of its values.
}

// All values tie in this order, so whatever is sorted by it stays as it was listed.
pub fn Order.as_listed() -> Order { Order { is_sorted: false, places: Map() } }

// The values that the values file has come first, and a blank comes last.
fn places_in(items: [Item], column: Size) -> Map<Text, Size> {
  var keys = Map<Text, Text>(), rows = Map<Text, Size>(), others = Set<Text>()
  for item in items {
    cell = item.cells[column]
    if keys.has(cell) { continue }
    key = spelling.key(item.value_in(column))
    if item.term(column) is some(term) {
      rows[key] = term.row
    } else if not key.is_empty() {
      others.add(key)
    }

    keys[cell] = key
  }

  listed = rows.entry_list().sorted_by(entry => entry.value).map(entry => entry.key)
  in_order = listed + scales.sorted(others.keys()) + [""]
  var places = Map<Text, Size>()
  for place, key in in_order { places[key] = place }
  Map.of_pairs(keys.map((cell, key) => (cell, places.get(key) else panic("each key has a place"))))
}

pub fn Order.sorted(style: [Item], ranked: [Attribute]) -> Order {
  places = Map.of(ranked, attribute => (attribute.column, places_in(style, attribute.column)))
  Order { is_sorted: true, places }
}

// A value with a lower place goes first.
pub fn Order.place(self, item: Item, attribute: Attribute) -> Size {
  if not @is_sorted { return 0 }
  @places.get(attribute.column)?.get(item.cells[attribute.column])
    else panic("it's one of the style's items")
}
