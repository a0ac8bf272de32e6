// Says when two values, styles or names are the same to a reader.
import unicode

// Texts have the same key if they differ only in case, in the spaces around them, or in the kind or
// length of a gap between words.
pub fn key(text: Str) -> Text {
  folded = unicode.name_key(text)

  // Most cells are one word, and this is called for each of them several times.
  if folded.chars.any(c => c.is_space()) { unicode.words(folded).join(" ") } else { folded }
}
