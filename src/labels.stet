// Adds a number to each of a menu's values, or a product's option names, that looks like another.
import ./names { Names, Request }

// A value or a name, with the number that it was given if another looked the same.
pub type Label { pub readonly text: Text, pub readonly number: Int?, pub readonly whole: Text }
  claim if @number is some(number) { @whole == @text + " ({number})" } else { @whole == @text }

// A name or label that needed a number, since another one looked the same.
pub data Renamed { wanted: Text, given: Text }

// True if `given` is `wanted`, perhaps with a number after it.
pub spec fn is_form_of(given: Text, wanted: [u8]) -> Bool {
  given == wanted or any number: Int { given == wanted + " ({number})" }
}

// Returns what follows a label's text to give it this number.
pub fn suffix(number: Int) -> Text { " ({number})" }

// Joined names can clash, as "A / B" and "C" do with "A" and "B / C".
pub fn told_apart(wanted_names: [Text], edit renamed: List<Renamed>) -> List<Label> {
  claim result.size == wanted_names.size
  claim names.all_differ(result.map(label => label.whole))
  claim every at, label in result {
    label.text == wanted_names[at] and is_form_of(label.whole, wanted_names[at])
  }

  // A name that's given a number isn't one that something else really has.
  claim every label in result {
    label.number is none or not names.is_among(label.whole, wanted_names)
  }

  requests = wanted_names.map(name => Request { name })
  var used = Names(requests), labels = List<Label>()
  for at, wanted in wanted_names {
    invariant labels.size == at and names.all_differ(labels.map(label => label.whole))
    invariant every n, label in labels {
      used.is_taken(label.whole) and label.text == wanted_names[n]
    }

    given = used.reserve(requests[at], number => wanted + suffix(number))
    if given.number is not none { renamed.push(Renamed { wanted, given: given.name }) }
    labels.push(Label { text: wanted, number: given.number, whole: given.name })
  }

  labels
}
