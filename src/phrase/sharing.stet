// Compares a title with its product's other titles, and keeps what they all share.
//
// A mark is shared if every title has it as a sign, and then it's pinned, so that it stays even at
// the title's end. Any other lone mark is left for tidying, which only keeps it between words. So
// "Card €" and "Card $" give "Card", but "Salt & Pepper" and "Salt + Pepper" give the first. It
// doesn't even stay there if some title has nothing in its place.
part of phrase

// True if the mark remains somewhere, other than as a hyphen that joins two words.
fn Phrase.has_mark(self, mark: Char) -> Bool {
  for at, c in @chars {
    if c != mark or @is_gone(at) { continue }
    if c != '-' or at == 0 or @is_space(at - 1) or @is_trailing_dash(at) { return true }
  }

  false
}

fn Phrase.lone_marks(self) -> List<Token> { @tokens(:spaces).filter(token => not token.is_word()) }

// Takes out each lone mark that has no counterpart in some other title. The same mark will do,
// wherever it is, and so will any lone one.
fn Phrase.take_out_unmatched_marks(edit self, others: [Phrase]) {
  lone = @lone_marks()
  var matched = Set.of(lone.map(token => @chars[token.start]))
  for other in others {
    if matched.all(mark => other.has_mark(mark)) or not other.lone_marks().is_empty() { continue }
    matched.retain(mark => other.has_mark(mark))
  }

  for token in lone {
    if not matched.has(@chars[token.start]) { @take_out(token.start, token.end) }
  }
}

// Takes out the words that another title lacks. Brackets and separators part them as they do
// values.
fn Phrase.take_out_unshared_words(edit self, others: [Phrase]) {
  var shared = Set.of(@keys())
  own_count = shared.size
  for other in others {
    keys = Set.of(other.keys())
    shared.retain(key => keys.has(key))
  }

  // Usually only the values differed, and they're out already.
  if shared.size == own_count { return }

  between_spaces = @tokens(:spaces)
  for whole in between_spaces {
    tokens = @tokens(:punctuation, whole.start, whole.end)
    unshared = tokens.filter(token => token.kind is :word(key) and not shared.has(key))

    // If it all goes, so do marks that don't pair as brackets do, such as those of „Red“.
    if not unshared.is_empty() and unshared.size == tokens.size {
      @take_out(whole.start, whole.end)
    }

    for word in unshared { @take_out(word.start, word.end) }
  }
}

// Pins each sign that all the other titles have too, unless it only served what went.
fn Phrase.pin_shared_signs(edit self, others: [Phrase]) {
  var shared = @signs().filter(sign => not @served_what_went(sign))
  for other in others {
    if shared.is_empty() { break }
    texts = Set.of(other.signs().map(sign => sign.text))
    shared.retain(sign => texts.has(sign.text))
  }

  for sign in shared {
    for at in sign.start..sign.end { @fates[at] = :pinned }
  }
}

// Returns what this title shares with all the others, or none if that has no word.
pub fn Phrase.shared_with(take self, others: [Phrase]) -> Text? {
  // Taking out a word can leave a mark alone, so the marks that were always alone go first. Signs
  // come last, since they depend on what went.
  @take_out_unmatched_marks(others)
  @take_out_unshared_words(others)
  @pin_shared_signs(others)
  @tidied()
}
