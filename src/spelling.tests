import random

const words: List<Text> = ["a", "b", "ab", "é"]

const spaces: List<Text> = [
  " ",
  " ",
  "\t",
  "\n",
  "\r\n",
  "\u{a0}",
  "\u{202f}",
  "\u{2003}",
  "\u{3000}",
]

fn gap(edit rng: random.Rng, least: Size) -> Text {
  List.filled_by(least + rng.below(3), _ => spaces[rng.below(spaces.size)]).join("")
}

// Returns a few words, and one way to write them.
fn written(edit rng: random.Rng) -> (List<Text>, Text) {
  picked = List.filled_by(rng.below(4), _ => words[rng.below(words.size)])
  var text = ""
  for at, word in picked {
    text.add(gap(edit rng, min(at, 1)))
    text.add(if rng.below(2) == 0 { unicode.upper(word) } else { word })
  }

  (picked, text + gap(edit rng, 0))
}

test "texts have the same key just when they have the same words" (seed: u64) {
  var rng = random.new(seed)
  texts = List.filled_by(20, _ => written(edit rng))
  for a in texts {
    for b in texts { expect (key(a.1) == key(b.1)) == (a.0 == b.0) }
  }
}
