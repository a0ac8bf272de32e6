// Cuts a menu's labels to the storefront's length, and keeps them apart.
import unicode
import ./limits { LengthLimit }
import ./names { Names }

pub data Shortened { whole: Text, given: Text }

// Labels whose cuts differ can still compete for a numbered one, since that keeps less of them. So
// those that agree up to this far from the limit share a run of numbers. If each began again at 2,
// a long menu would take quadratic time.
const room_for_numbers = 10

// No label starts with white space, so only the end is trimmed.
fn cut(label: Str, length: Int) -> Text { unicode.trim(label.first_chars(length)) }

fn numbered(label: Str, number: Int, limit: LengthLimit) -> Text {
  suffix = " ({number})"
  room = Size.of(limit - suffix.size) else panic("a menu has under a trillion values")
  cut(label, room) + suffix
}

// Returns what to show for each of a menu's labels. Those that fit stay as they are.
pub fn shorten(labels: [Text], limit: LengthLimit, edit shortened: List<Shortened>) -> List<Text> {
  var used = Names(labels.map(label => cut(label, limit)))
  for label in labels {
    if label.char_count() <= limit { used.set_aside(label) }
  }

  var shown = List<Text>()
  for whole in labels {
    if whole.char_count() <= limit {
      shown.push(whole)
    } else {
      series = whole.first_chars(limit - room_for_numbers)
      given = used.reserve_in(series, cut(whole, limit), number => numbered(whole, number, limit))
      shortened.push(Shortened { whole, given })
      shown.push(given)
    }
  }

  shown
}
