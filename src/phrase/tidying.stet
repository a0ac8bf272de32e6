// Writes out what's left of a title, without the punctuation that only served what went.
part of phrase

// Returns the words that remain from `from` up to `to`, each with any signs that end it. `stays`
// says which characters are in signs.
fn Phrase.signed_words(self, from: Size, to: Size, stays: [Bool]) -> List<Word> {
  var words = @words_in(from, to, at => @is_space(at))
  for edit word in words {
    while word.end < to and stays[word.end] and is_separator(@chars[word.end]) { word.end += 1 }
  }

  words
}

// True for a word, or for a sign that stands alone. The "!" of "(Red)!" only ended what went.
fn Phrase.says_something(self, word: Word, stays: [Bool]) -> Bool {
  if not word.key.is_empty() { return true }
  is_stop = word.start > 0
    and closers.has(@chars[word.start - 1])
    and @chars[word.start..word.end].all(c => c is '.' | '!' | '?' or is_separator(c))
  stays[word.start..word.end].has(true) and not is_stop
}

// Erases a pair of brackets that has no words left, or has lost something at either end.
fn Phrase.tidy_pair(edit self, open: Size, close: Size, stays: [Bool]) {
  words = @signed_words(open + 1, close, stays).filter(word => @says_something(word, stays))
  (some(first), some(last)) = (words.first(), words.last()) else return @erase(open, close + 1)
  if @has_gap(open, first.start) or @has_gap(last.end, close + 1) {
    @erase(open, first.start)
    @erase(last.end, close + 1)
  }
}

// Of the marks that never had a partner, only round brackets go, since a quote may mean inches.
fn Phrase.tidy_brackets(edit self, stays: [Bool]) {
  var unclosed = List<Size>()
  for at in 0..@chars.size {
    c = @chars[at]
    if unclosed.find_last_where(open => openers.find(@chars[open]) == closers.find(c)) is some(n) {
      @tidy_pair(unclosed.remove(n), at, stays)
    } else if @opens(at) {
      unclosed.push(at)
    } else if c == ')' {
      @erase(at, at + 1)
    }
  }

  for at in unclosed {
    if @chars[at] == '(' { @erase(at, at + 1) }
  }
}

// Returns what goes between two words that remain. Of the marks around a gap, one at most is kept.
fn Phrase.joint(self, before: Word, after: Word) -> Text {
  var start = before.end, end = after.start
  if not @has_gap(start, end) { return @written(start, end) }
  if openers.has(@chars[after.start]) { return " " }

  while not @is_gone[start] { start += 1 }
  while not @is_gone[end - 1] { end -= 1 }
  around = @chars[before.end..start] + @chars[end..after.start]
  match around.first_where(c => is_separator(c) or c is '&' | '+') {
    some(mark) => if mark is ',' | ';' | ':' { "{mark} " } else { " {mark} " }
    none => " "
  }
}

// Returns what remains, with the signs that the others have too, or none if that has no word.
fn Phrase.tidied(take self, others: [Phrase]) -> Text? {
  stays = @signs_shared_with(others)
  @tidy_brackets(stays)
  words = @signed_words(0, @chars.size, stays)
    .filter(word => @says_something(word, stays) or is_bracket(@chars[word.start]))
  if words.all(word => word.key.is_empty()) { return none }

  var start = words[0].start
  while @separates(start) and not stays[start] { start += 1 }
  var text = @written(start, words[0].end)
  for at in 1..words.size {
    text.add(@joint(words[at - 1], words[at]))
    text.add(@written(words[at].start, words[at].end))
  }

  unicode.words(text).join(" ")
}
