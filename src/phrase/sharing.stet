// Compares a title with its product's other titles, and keeps what they all share.
part of phrase

// True if the mark remains somewhere, other than as a hyphen that joins two words.
fn Phrase.has_mark(self, mark: Char) -> Bool {
  for at, c in @chars {
    if c != mark or @is_gone[at] { continue }
    if c != '-' or at == 0 or @is_space(at - 1) or @is_trailing_dash(at) { return true }
  }

  false
}

// Takes out each mark that stands alone, if another title has neither it nor any other such mark.
// `tidied` judges the rest.
fn Phrase.keep_marks_shared_with(edit self, others: [Phrase]) {
  lone = @words().filter(word => word.key.is_empty())
  var shared = Set.of(lone.map(word => @chars[word.start]))
  for other in others {
    if shared.all(mark => other.has_mark(mark)) { continue }
    if other.words().any(word => word.key.is_empty()) { continue }
    shared.retain(mark => other.has_mark(mark))
  }

  for word in lone {
    if not shared.has(@chars[word.start]) { @take_out(word.start, word.end) }
  }
}

// Takes out the words that another title lacks. Brackets and separators part them as they do
// values.
fn Phrase.keep_words_shared_with(edit self, others: [Phrase]) {
  var shared = Set.of(@keys(Parting {}))
  own_count = shared.size
  for other in others {
    keys = Set.of(other.keys(Parting {}))
    shared.retain(key => keys.has(key))
  }

  // Usually only the values differed, and they're out already.
  if shared.size == own_count { return }

  words = @words()
  for word in words {
    pieces = @pieces(word.start, word.end, Parting {})
    unshared = pieces.filter(piece => not piece.key.is_empty() and not shared.has(piece.key))

    // If it all goes, so do marks that don't pair as brackets do, such as those of „Red“.
    if not unshared.is_empty() and unshared.size == pieces.size { @take_out(word.start, word.end) }
    for piece in unshared { @take_out(piece.start, piece.end) }
  }
}

// Says of each character whether it's in a sign that stays.
fn Phrase.signs_shared_with(self, others: [Phrase]) -> List<Bool> {
  var shared = @signs().filter(sign => not @served_what_went(sign))
  for other in others {
    if shared.is_empty() { break }
    keys = Set.of(other.signs().map(sign => sign.key))
    shared.retain(sign => keys.has(sign.key))
  }

  var stays = List.filled(@chars.size, false)
  for sign in shared {
    for at in sign.start..sign.end { stays[at] = true }
  }

  stays
}

// Returns what this title shares with all the others, or none if that has no word.
pub fn Phrase.shared_with(take self, others: [Phrase]) -> Text? {
  @keep_marks_shared_with(others)
  @keep_words_shared_with(others)
  @tidied(others)
}
