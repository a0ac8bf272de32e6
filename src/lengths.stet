// Cuts a menu's labels to the storefront's length, and keeps them apart.
import unicode
import ./labels { Label, suffix }
import ./limits { LengthLimit }
import ./names { Names, Request }
import ./spelling

pub data Shortened { whole: Text, given: Text }

// Labels whose cuts differ can still compete for a numbered one, since that keeps less of them. So
// those that agree up to this far from the limit share a run of numbers. If each began again at 2,
// a long menu would take quadratic time.
const room_for_numbers = 10

// From lowest to highest. Of labels that would be shown alike, the highest keeps that name.
type Priority = cut_with_number | plain_cut | uncut

pub spec fn fits(label: Text, limit: LengthLimit?) -> Bool {
  if limit is some(most) { label.char_count() <= most } else { true }
}

// True if `given` is the whole label, where that fits. Otherwise it has to be as much of the start
// of the label's text as there's room for, and then a whole number, unless the label had none.
pub spec fn is_fitted(given: Text, label: Label, limit: LengthLimit?) -> Bool {
  opaque
  if limit is some(most) and label.whole.char_count() > most {
    (label.number is none and given == unicode.trim(label.text.first_chars(most)))
      or any number: Int {
        given == unicode.trim(label.text.first_chars(most - " ({number})".size)) + " ({number})"
      }
  } else {
    given == label.whole
  }
}

// No label starts with white space, so only the end is trimmed.
fn cut(label: Str, length: Int) -> Text {
  claim result.char_count() <= max(length, 0)

  unicode.trim(label.first_chars(length))
}

fn numbered(label: Str, number: Int, limit: LengthLimit) -> Text {
  claim result.char_count() <= limit
  claim result == unicode.trim(label.first_chars(limit - " ({number})".size)) + " ({number})"

  ending = suffix(number)
  room = limit - ending.size
  if room < 0 { panic("a menu has under a trillion values") }
  cut(label, room) + ending
}

// Asks for what the label would show if no other were in the way.
fn request_for(label: Label, limit: LengthLimit) -> Request {
  claim fits(result.name, limit) and is_fitted(result.name, label, limit)
  claim (result.priority >= Int(Priority.uncut)) == fits(label.whole, limit)

  if label.whole.char_count() <= limit {
    Request { name: label.whole, priority: Int(Priority.uncut) }
  } else if label.number is some(number) {
    Request { name: numbered(label.text, number, limit), priority: Int(Priority.cut_with_number) }
  } else {
    Request { name: cut(label.text, limit), priority: Int(Priority.plain_cut) }
  }
}

// True if no label that's cut can be given this name.
spec fn is_out_of_reach(name: Text, used: Names) -> Bool {
  used.is_taken(name) or used.is_kept_from(name, Int(Priority.plain_cut))
}

fn reserve_cut(edit used: Names, label: Label, request: Request, limit: LengthLimit) -> Text {
  proved require not fits(label.whole, limit) and request.priority < Int(Priority.uncut)
  proved require fits(request.name, limit) and is_fitted(request.name, label, limit)
  claim fits(result, limit) and is_fitted(result, label, limit)
  claim not is_out_of_reach(result, old used) and used.is_taken(result)
  claim spelling.key(result) returns _  // A caller's proof needs this to use `is_taken`.
  claim used.has_taken_all_of(old used)

  series = label.text.first_chars(limit - room_for_numbers)
  used.reserve(request, number => numbered(label.text, number, limit), series).name
}

spec fn differ_if_they_fit(labels: [Text], limit: LengthLimit) -> Bool {
  every i, a in labels {
    every j, b in labels {
      if i != j and fits(a, limit) and fits(b, limit) { spelling.key(a) != spelling.key(b) }
    }
  }
}

// Returns what to show for each of a menu's labels. Those that fit stay as they are.
pub fn shorten(labels: [Label], limit: LengthLimit, edit shortened: List<Shortened>) -> List<Text> {
  claim result.size == labels.size
  claim every at, given in result { fits(given, limit) and is_fitted(given, labels[at], limit) }

  // Cutting never makes two labels alike.
  claim if names.all_differ(labels.map(label => label.whole)) { names.all_differ(result) }

  wholes = labels.map(label => label.whole)
  requests = labels.map(label => request_for(label, limit))
  var used = Names(requests), shown = copy wholes
  for at, whole in wholes {
    invariant shown.size == labels.size and every n, given in shown {
      if n < at {
        fits(given, limit) and is_fitted(given, labels[n], limit)
      } else {
        given == wholes[n]
      }
    }

    invariant every given in shown { not fits(given, limit) or is_out_of_reach(given, used) }
    invariant if names.all_differ(wholes) { differ_if_they_fit(shown, limit) }

    if whole.char_count() <= limit { continue }
    given = reserve_cut(edit used, labels[at], requests[at], limit)
    shortened.push(Shortened { whole, given })
    prove every other in shown { not fits(other, limit) or is_out_of_reach(other, used) }
    shown[at] = given
  }

  shown
}
