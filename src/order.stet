// Orders each attribute's values once for a whole style, so that all of its products agree.
import ./attributes
import ./scales
import ./sheet { Item }
import ./spelling
import ./varying { Varying }

pub type Order {
  pub readonly is_sorted: Bool,
  style: List<Item>,
  // For a column, the place of each value's key. Most columns never need this, so it's filled late.
  known: Map<Size, Map<Text, Size>>,
}

// All values tie in this order, so whatever is sorted by it stays as it was listed.
pub fn Order.as_listed() -> Order { Order { is_sorted: false, style: [], known: Map() } }

pub fn Order.sorted(style: [Item]) -> Order { Order { is_sorted: true, style, known: Map() } }

// The values that the values file has come first, and a blank comes last.
fn places_in(style: [Item], column: Size) -> Map<Text, Size> {
  var listed = List<(Size, Text)>(), others = List<Text>()
  for at in attributes.values_in(style, column).first_members() {
    key = spelling.key(style[at].value_in(column))
    if style[at].term(column) is some(term) {
      listed.push((term.row, key))
    } else if not key.is_empty() {
      others.push(key)
    }
  }

  in_order = listed.sorted().map(((_, key)) => key) + scales.sorted(others) + [""]
  var places = Map<Text, Size>()
  for place, key in take in_order { places[key] = place }
  places
}

// Returns a place for each of the values that some of the style's items have. The lowest goes
// first.
pub fn Order.places(edit self, varied: Varying, items: [Item]) -> List<Size> {
  if not @is_sorted { return List.filled(varied.values.count, 0) }

  column = varied.attribute.column
  edit places = @known.get_or_insert_by(column, () => places_in(@style, column))
  varied.values.first_members().map(at => {
    places.get(spelling.key(items[at].value_in(column))) else panic("the style has that value")
  })
}
