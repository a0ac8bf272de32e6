// Finds an item's own value in its title, and takes it out.
part of phrase

// A minus may be just before the word, if dashes part words.
fn Phrase.is_negative(self, word: Token) -> Bool {
  for at in max(word.start - 1, 0)..word.end {
    if @is_minus(at) { return true }
  }

  false
}

// True for the first word of "2-Pack" or "Long-Sleeve", but not for the 8 in "Boot-8-Red".
fn Phrase.begins_compound(self, word: Token) -> Bool {
  @chars.get(word.end) == '-'
    and not @is_gone(word.end)
    and @chars.get(word.end + 1) is some(next)
    and unicode.is_letter(next)
    and (word.start == 0 or @chars[word.start - 1] != '-')
}

fn are_same_words(words: [Token], others: [Token]) -> Bool {
  for at, word in words {
    if word.kind != others[at].kind { return false }
  }

  true
}

// Returns where `words` last have the value's, which are `wanted`. A 2 is only taken for a -2 if
// there's no other.
fn Phrase.find_last(self, words: [Token], value: Phrase, wanted: [Token]) -> Size? {
  var found: Size? = none
  for end in reverse wanted.size..words.size + 1 {
    start = end - wanted.size
    if wanted.size == 1 and @begins_compound(words[start]) { continue }
    if not are_same_words(words[start..end], wanted) { continue }
    if @is_negative(words[start]) == value.is_negative(wanted[0]) { return start }
    if found is none { found = start }
  }

  found
}

// True for a lone mark that the value has and `found` still lacks, such as the € of "25 €".
fn Phrase.completes(self, token: Token, found: [Char], value: Phrase) -> Bool {
  not token.is_word() and @chars[token.start..token.end].any(c => {
    not is_separator(c) and value.chars.count(each => each == c) > found.count(each => each == c)
  })
}

// Takes out the last place that has `value` as whole words. Returns false if there's none.
pub fn Phrase.take_out_last(edit self, value: Str, parting: Parting) -> Bool {
  own = Phrase(value)
  var wanted = own.tokens(parting)
  wanted.retain(token => token.is_word())
  if wanted.is_empty() { return false }

  tokens = @tokens(parting)
  words = tokens.filter(token => token.is_word())
  first = @find_last(words, own, wanted) else return false
  var start = words[first].start, end = words[first + wanted.size - 1].end
  for next in tokens {
    if next.start < end { continue }
    if not @completes(next, @chars[start..end], own) { break }
    end = next.end
  }

  for previous in reverse tokens {
    if previous.end > start { continue }
    if not @completes(previous, @chars[start..end], own) { break }
    start = previous.start
  }

  @take_out(start, end)
  true
}
