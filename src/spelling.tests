import random
import server/scenarios
import ./runs { contents }

const words: List<Text> = ["a", "b", "ab", "é"]

const spaces: List<Text> = [
  " ",
  " ",
  "\t",
  "\n",
  "\r\n",
  "\u{a0}",
  "\u{202f}",
  "\u{2003}",
  "\u{3000}",
]

fn gap(edit rng: random.Rng, least: Size) -> Text {
  List.filled_by(least + rng.below(3), _ => spaces[rng.below(spaces.size)]).join("")
}

// Returns a few words, and one way to write them.
fn written(edit rng: random.Rng) -> (List<Text>, Text) {
  picked = List.filled_by(rng.below(4), _ => words[rng.below(words.size)])
  var text = ""
  for at, word in picked {
    text.add(gap(edit rng, min(at, 1)))
    text.add(if rng.below(2) == 0 { unicode.upper(word) } else { word })
  }

  (picked, text + gap(edit rng, 0))
}

test "texts have the same key just when they have the same words" (seed: u64) {
  var rng = random.new(seed)
  texts = List.filled_by(20, _ => written(edit rng))
  for a in texts {
    for b in texts { expect (key(a.1) == key(b.1)) == (a.0 == b.0) }
  }
}

test "a menu doesn't show Light Blue twice" with scenarios {
  list = """
    sku,style,Color,Size,price,quantity
    T1,HT 10,Light Blue,S,19.00,4
    T2,HT 10,Light  Blue,M,19.00,4
    T3,HT  10,Red,S,19.00,4
    T4,HT\u{a0}10,Red,M,19.00,4
    """
  expect runs.run(list).lines(variants => variants.map(each => each.picks.join("/")).join(", "))
    == [
      "4 items in 1 style became 1 product, with 1 compromise.",
      "HT 10: Light Blue/S, Light Blue/M, Red/S, Red/M",
    ]
}

test "a no-break space makes a lookalike, but no space makes another color" with scenarios {
  list = """
    sku,style,Color,price,quantity
    C1,CAP,Light Blue,14.00,4
    C2,CAP,Light\u{a0}Blue,14.00,2
    C3,CAP,LightBlue,14.00,4
    """
  expect contents(list)
    == ["3 items in 1 style became 2 products, with 1 compromise.", "CAP: C1 C3", "CAP: C2"]
}
