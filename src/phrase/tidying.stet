// Writes out what's left of a title, without the punctuation that only served what went.
part of phrase

// True for a word, or for a lone mark that's pinned. The "!" of "(Red)!" only ended what went.
fn Phrase.says_something(self, token: Token) -> Bool {
  if token.is_word() { return true }
  is_stop = token.start > 0
    and closers.has(@chars[token.start - 1])
    and @chars[token.start..token.end].all(c => c is '.' | '!' | '?' or is_separator(c))
  @fates[token.start..token.end].has(:pinned) and not is_stop
}

// Erases a pair of brackets that has no words left, or has lost something at either end.
fn Phrase.tidy_pair(edit self, open: Size, close: Size) {
  inside = @tokens(:spaces, open + 1, close).filter(token => @says_something(token))
  (some(first), some(last)) = (inside.first(), inside.last()) else return @erase(open, close + 1)
  if @has_gap(open, first.start) or @has_gap(last.end, close + 1) {
    @erase(open, first.start)
    @erase(last.end, close + 1)
  }
}

// Of the marks that never had a partner, only round brackets go, since a quote may mean inches.
fn Phrase.tidy_brackets(edit self) {
  var unclosed = List<Size>()
  for at in 0..@chars.size {
    c = @chars[at]
    if unclosed.find_last_where(open => openers.find(@chars[open]) == closers.find(c)) is some(n) {
      @tidy_pair(unclosed.remove(n), at)
    } else if @opens(at) {
      unclosed.push(at)
    } else if c == ')' {
      @erase(at, at + 1)
    }
  }

  for at in unclosed {
    if @chars[at] == '(' { @erase(at, at + 1) }
  }
}

// Returns what goes between two tokens that are kept. Of the marks around a gap, one at most stays.
// It's a separator or a link that means "and", since the other links were only decoration.
fn Phrase.joint(self, before: Token, after: Token) -> Text {
  var start = before.end, end = after.start
  if not @has_gap(start, end) { return @written(start, end) }
  if openers.has(@chars[after.start]) { return " " }

  while not @is_gone(start) { start += 1 }
  while not @is_gone(end - 1) { end -= 1 }
  around = @chars[before.end..start] + @chars[end..after.start]
  match around.first_where(c => is_separator(c) or means_and(c)) {
    some(mark) => if mark is ',' | ';' | ':' { "{mark} " } else { " {mark} " }
    none => " "
  }
}

// Returns what remains, or none if that has no word.
fn Phrase.tidied(take self) -> Text? {
  @tidy_brackets()
  kept = @tokens(:spaces).filter(token => @says_something(token) or is_bracket(@chars[token.start]))
  if not kept.any(token => token.is_word()) { return none }

  var start = kept[0].start
  while @separates(start) and not @is_pinned(start) { start += 1 }
  var text = @written(start, kept[0].end)
  for at in 1..kept.size {
    text.add(@joint(kept[at - 1], kept[at]))
    text.add(@written(kept[at].start, kept[at].end))
  }

  unicode.words(text).join(" ")
}
