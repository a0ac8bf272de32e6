// Cuts a menu's labels to the storefront's length, and keeps them apart.
import unicode
import ./limits { LengthLimit }
import ./names { Names }
import ./spelling

pub data Shortened { whole: Text, given: Text }

// Labels whose cuts differ can still compete for a numbered one, since that keeps less of them. So
// those that agree up to this far from the limit share a run of numbers. If each began again at 2,
// a long menu would take quadratic time.
const room_for_numbers = 10

pub spec fn fits(label: Text, limit: LengthLimit?) -> Bool {
  if limit is some(most) { label.char_count() <= most } else { true }
}

// True if `given` is `whole`, where that fits. Otherwise it has to be as much of the start of
// `whole` as there's room for, perhaps with a number after it.
pub spec fn is_fitted(given: Text, whole: Text, limit: LengthLimit?) -> Bool {
  opaque
  if limit is some(most) and whole.char_count() > most {
    given == unicode.trim(whole.first_chars(most)) or any number: Int {
      given == unicode.trim(whole.first_chars(most - " ({number})".size)) + " ({number})"
    }
  } else {
    given == whole
  }
}

// No label starts with white space, so only the end is trimmed.
fn cut(label: Str, length: Int) -> Text {
  claim result.char_count() <= max(length, 0)

  unicode.trim(label.first_chars(length))
}

fn numbered(label: Str, number: Int, limit: LengthLimit) -> Text {
  claim result.char_count() <= limit
  claim result == unicode.trim(label.first_chars(limit - " ({number})".size)) + " ({number})"

  suffix = " ({number})"
  room = Size.of(limit - suffix.size) else panic("a menu has under a trillion values")
  cut(label, room) + suffix
}

fn reserve_cut(edit used: Names, whole: Text, limit: LengthLimit) -> Text {
  proved require not fits(whole, limit)
  claim fits(result, limit) and is_fitted(result, whole, limit)
  claim not (old used).is_taken(result) and used.is_taken(result)
  claim spelling.key(result) returns _  // A caller's proof needs this to use `is_taken`.
  claim used.has_taken_all_of(old used)

  series = whole.first_chars(limit - room_for_numbers)
  used.reserve(cut(whole, limit), number => numbered(whole, number, limit), series)
}

spec fn differ_if_they_fit(labels: [Text], limit: LengthLimit) -> Bool {
  every i, a in labels {
    every j, b in labels {
      if i != j and fits(a, limit) and fits(b, limit) { spelling.key(a) != spelling.key(b) }
    }
  }
}

// Returns what to show for each of a menu's labels. Those that fit stay as they are.
pub fn shorten(labels: [Text], limit: LengthLimit, edit shortened: List<Shortened>) -> List<Text> {
  claim result.size == labels.size
  claim every at, given in result { fits(given, limit) and is_fitted(given, labels[at], limit) }

  // Cutting never makes two labels alike.
  claim if names.all_differ(labels) { names.all_differ(result) }

  var used = Names(labels.map(label => cut(label, limit)))
  for at, label in labels {
    invariant every done in labels[..at] { not fits(done, limit) or used.is_taken(done) }

    if label.char_count() <= limit { used.set_aside(label) }
  }

  var shown = copy labels
  for at, whole in labels {
    invariant shown.size == labels.size and every n, given in shown {
      if n < at {
        fits(given, limit) and is_fitted(given, labels[n], limit)
      } else {
        given == labels[n]
      }
    }

    invariant every given in shown { not fits(given, limit) or used.is_taken(given) }
    invariant if names.all_differ(labels) { differ_if_they_fit(shown, limit) }

    if whole.char_count() <= limit { continue }
    given = reserve_cut(edit used, whole, limit)
    shortened.push(Shortened { whole, given })
    prove every other in shown { not fits(other, limit) or used.is_taken(other) }
    shown[at] = given
  }

  shown
}
