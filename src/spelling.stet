// Says when two values, styles or names are the same to a reader.
import unicode

// Texts have the same key if they differ only in case, in the spaces around them, or in the kind or
// length of a gap between words.
pub fn key(text: Str) -> Text { unicode.words(unicode.name_key(text)).join(" ") }
