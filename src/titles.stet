// Makes a product's title for shoppers, and its handle for the storefront.
import unicode

fn is_mark(c: Char) -> Bool { unicode.is_punctuation_or_symbol(c) }

fn word_key(word: Str) -> Text { unicode.name_key(unicode.trim_where(word, is_mark)) }

// Returns the words of the first title that all the others have too, so that "Tee - Red" and
// "Blue Tee" give "Tee". Blank titles don't count. Returns none if no word is shared.
pub fn shared_title(all_titles: [Str]) -> Text? {
  titles = all_titles.map(title => unicode.trim(title)).filter(title => not title.is_empty())
  first = try titles.first()
  if titles.all(title => title == first) { return first }

  var words = unicode.words(first)
  for title in titles[1..] {
    keys = Set.of(unicode.words(title).map(word => word_key(word)))
    words.retain(word => keys.has(word_key(word)))
  }

  // Remove the punctuation that led to the words that are gone.
  start = try words.find_where(word => not word_key(word).is_empty())
  end = try words.find_last_where(word => not word_key(word).is_empty())
  shared = words[start..end + 1].join(" ")
  is_balanced = shared.count("(") == shared.count(")")
  tidied: Text = if is_balanced { shared } else { shared.replace("(", "").replace(")", "") }
  unicode.trim_where(tidied, c => c is ',' | ';' | ':' | '-' | '/' | ' ')
}

// Returns the text's words in lower case, joined by hyphens.
pub fn handle(text: Str) -> Text {
  key = unicode.name_key(text)
  words = unicode
    .split_where(key, c => c.is_space() or is_mark(c) or not unicode.is_printable(c))
    .filter(word => not word.is_empty())
  if words.is_empty() { "product" } else { words.join("-") }
}

expect shared_title(["Classic Tee - Red - S", "Classic Tee - Blue - M"]) == "Classic Tee"
expect shared_title(["Red Tee, S", "", "Blue TEE, M"]) == "Tee"
expect shared_title(["Tee (Red, S)", "Tee (Red, M)"]) == "Tee Red"
expect shared_title(["Salt & Pepper (Set) 1", "Salt & Pepper (Set) 2"]) == "Salt & Pepper (Set)"
expect shared_title([" Wow - "]) == "Wow -"
expect shared_title(["Cat - 1", "Dog - 2"]) is none
expect shared_title([" "]) is none
expect handle(" TEE_01 Red, Écru") == "tee-01-red-écru"
expect handle("***") == "product"
