// A title that words are taken out of. It remembers where they were, so that the punctuation that
// only served them can go too.
part signs

import unicode

// Each opening bracket or quote is in the same position as the one that closes it.
const openers: List<Char> = `([{（【“«"`.char_list()
const closers: List<Char> = `)]}）】”»"`.char_list()

pub type Phrase { chars: List<Char>, is_gone: List<Bool> }

// A word that's all punctuation, such as "&", has an empty key.
data Word { start: Size, end: Size, key: Text }

// Whether hyphens, and slashes between digits, part the words around them. Usually they join them.
pub data Parting { hyphens: Bool = false, slashes: Bool = false }

fn is_separator(c: Char) -> Bool {
  c is ',' | ';' | ':' | '-' | '/' | '|' | '–' | '—' | '·' | '•'
}

fn is_dash(c: Char) -> Bool { c is '-' | '–' }

// Most characters are plain letters and digits, which needn't be looked up.
pub fn is_mark(c: Char) -> Bool {
  c is not 'a'..='z' | 'A'..='Z' | '0'..='9' and unicode.is_punctuation_or_symbol(c)
}

fn is_opening_bracket(c: Char) -> Bool { c != '"' and openers.has(c) }

fn is_closing_bracket(c: Char) -> Bool { c != '"' and closers.has(c) }

fn is_bracket(c: Char) -> Bool { is_opening_bracket(c) or is_closing_bracket(c) }

pub fn Phrase.new(text: Str) -> Phrase {
  chars = text.char_list()
  Phrase { is_gone: List.filled(chars.size, false), chars }
}

fn Phrase.written(self, start: Size, end: Size) -> Text {
  var text = ""
  for c in @chars[start..end] { text.push_char(c) }
  text
}

fn Phrase.has_gap(self, start: Size, end: Size) -> Bool { @is_gone[start..end].has(true) }

fn Phrase.erase(edit self, start: Size, end: Size) {
  for at in start..end { @is_gone[at] = true }
}

fn Phrase.is_space(self, at: Size) -> Bool { @chars[at].is_space() }

// A straight quote only opens at the start of a word, since elsewhere it may mean inches.
fn Phrase.opens(self, at: Size) -> Bool {
  openers.has(@chars[at]) and (@chars[at] != '"' or at == 0 or @is_space(at - 1))
}

// True at the start of "5", ".50", "$5" or "½".
fn Phrase.starts_number(self, start: Size) -> Bool {
  var at = start
  if @chars.get(at) is some(c) and unicode.category(c) is :currency_symbol { at += 1 }
  if @chars.get(at) is some('.' | ',') { at += 1 }
  @chars.get(at) is some(digit) and unicode.category(digit) is :decimal_number | :other_number
}

// True for the dash in "-5°C", "S/-5°C" or "(-.50)", but not for the one in "Mark-5".
fn Phrase.is_minus(self, at: Size) -> Bool {
  if not is_dash(@chars[at]) or not @starts_number(at + 1) { return false }
  if at == 0 { return true }

  // A quote that ends a word isn't the number's own, as in 10"-12".
  before = @chars[at - 1]
  if before == '"' {
    return at == 1 or @is_space(at - 2) or is_mark(@chars[at - 2])
  }

  before.is_space() or is_separator(before) or is_bracket(before)
}

// A minus may be just before the word, if dashes part words.
fn Phrase.is_negative(self, word: Word) -> Bool {
  for at in max(word.start - 1, 0)..word.end {
    if @is_minus(at) { return true }
  }

  false
}

fn Phrase.separates(self, at: Size) -> Bool { is_separator(@chars[at]) and not @is_minus(at) }

fn Phrase.is_digit(self, at: Size) -> Bool { @chars.get(at) is some(c) and c.is_digit() }

fn Phrase.is_between_digits(self, at: Size) -> Bool {
  at > 0 and @is_digit(at - 1) and @is_digit(at + 1)
}

// True for punctuation that parts two words even with no space, as in "Blue/S" or "Tee(Red)". It
// may in "30/32", but never does in "Men's" or "1/2".
fn Phrase.parts_words(self, at: Size, parting: Parting) -> Bool {
  c = @chars[at]
  if is_bracket(c) { return true }
  if @is_between_digits(at) {
    return c == '/' and parting.slashes and ((at > 1 and @is_digit(at - 2)) or @is_digit(at + 2))
  }

  is_separator(c) and (c != '-' or parting.hyphens)
}

// Returns the words that remain from `from` up to `to`, without the separators that follow them.
fn Phrase.words_in(self, from: Size, to: Size, is_break: fn(Size) -> Bool) -> List<Word> {
  var words = List<Word>(), start = from
  for at in from..=to {
    if at < to and not @is_gone[at] and not is_break(at) { continue }
    if start < at {
      var end = at
      while end > start + 1 and is_separator(@chars[end - 1]) { end -= 1 }
      bare = @written(start, end)
      key = unicode.name_key(unicode.trim_where(bare, is_mark))
      words.push(Word { start, end, key })
    }

    start = at + 1
  }

  words
}

fn Phrase.words(self) -> List<Word> { @words_in(0, @chars.size, at => @is_space(at)) }

// Returns the smallest words from `from` up to `to`, and the marks that stand alone among them.
fn Phrase.pieces(self, from: Size, to: Size, parting: Parting) -> List<Word> {
  @words_in(from, to, at => @is_space(at) or @parts_words(at, parting))
}

// A value is found by these, since any punctuation may be around it.
fn Phrase.smallest_words(self, parting: Parting) -> List<Word> {
  @pieces(0, @chars.size, parting).filter(word => not word.key.is_empty())
}

// Returns the words that remain, in order, without their case or the marks around them.
pub fn Phrase.keys(self, parting: Parting) -> List<Text> {
  @smallest_words(parting).map(word => word.key)
}

// Takes out the words from `from` up to `to`, with their own brackets and the separators that touch
// them.
fn Phrase.take_out(edit self, from: Size, to: Size) {
  var start = from, end = to
  while start > 0 and is_opening_bracket(@chars[start - 1]) { start -= 1 }
  while start > 0 and is_separator(@chars[start - 1]) and not @ends_word(start - 1) { start -= 1 }
  while end < @chars.size and is_closing_bracket(@chars[end]) { end += 1 }
  while end < @chars.size and @separates(end) { end += 1 }
  @erase(start, end)
}

// True for the first word of "2-Pack" or "Long-Sleeve", but not for the 8 in "Boot-8-Red".
fn Phrase.begins_compound(self, word: Word) -> Bool {
  @chars.get(word.end) == '-'
    and not @is_gone[word.end]
    and @chars.get(word.end + 1) is some(next)
    and unicode.is_letter(next)
    and (word.start == 0 or @chars[word.start - 1] != '-')
}

fn have_same_keys(words: [Word], others: [Word]) -> Bool {
  for at, word in words {
    if word.key != others[at].key { return false }
  }

  true
}

// True for a lone mark that the value has and `found` still lacks, such as the € of "25 €".
fn Phrase.completes(self, piece: Word, found: [Char], value: Phrase) -> Bool {
  piece.key.is_empty() and @chars[piece.start..piece.end].any(c => {
    not is_separator(c) and value.chars.count(each => each == c) > found.count(each => each == c)
  })
}

// Returns where `words` last have the value's, which are `wanted`. A 2 is only taken for a -2 if
// there's no other.
fn Phrase.find_last(self, words: [Word], value: Phrase, wanted: [Word]) -> Size? {
  var found: Size? = none
  for end in reverse wanted.size..words.size + 1 {
    start = end - wanted.size
    if wanted.size == 1 and @begins_compound(words[start]) { continue }
    if not have_same_keys(words[start..end], wanted) { continue }
    if @is_negative(words[start]) == value.is_negative(wanted[0]) { return start }
    if found is none { found = start }
  }

  found
}

// Takes out the last place that has `value` as whole words. Returns false if there's none.
pub fn Phrase.take_out_last(edit self, value: Str, parting: Parting) -> Bool {
  own = Phrase(value)
  wanted = own.smallest_words(parting)
  if wanted.is_empty() { return false }

  pieces = @pieces(0, @chars.size, parting)
  words = pieces.filter(word => not word.key.is_empty())
  first = @find_last(words, own, wanted) else return false
  var start = words[first].start, end = words[first + wanted.size - 1].end
  for next in pieces {
    if next.start < end { continue }
    if not @completes(next, @chars[start..end], own) { break }
    end = next.end
  }

  for previous in reverse pieces {
    if previous.end > start { continue }
    if not @completes(previous, @chars[start..end], own) { break }
    start = previous.start
  }

  @take_out(start, end)
  true
}

// True if the mark remains somewhere, other than as a hyphen that joins two words.
fn Phrase.has_mark(self, mark: Char) -> Bool {
  for at, c in @chars {
    if c != mark or @is_gone[at] { continue }
    if c != '-' or at == 0 or @is_space(at - 1) or @ends_word(at) { return true }
  }

  false
}

// Takes out each mark that stands alone, if another title has neither it nor any other such mark.
// `tidied` judges the rest.
fn Phrase.keep_marks_shared_with(edit self, others: [Phrase]) {
  lone = @words().filter(word => word.key.is_empty())
  var shared = Set.of(lone.map(word => @chars[word.start]))
  for other in others {
    if shared.all(mark => other.has_mark(mark)) { continue }
    if other.words().any(word => word.key.is_empty()) { continue }
    shared.retain(mark => other.has_mark(mark))
  }

  for word in lone {
    if not shared.has(@chars[word.start]) { @take_out(word.start, word.end) }
  }
}

// Takes out the words that another title lacks. Brackets and separators part them as they do
// values.
fn Phrase.keep_words_shared_with(edit self, others: [Phrase]) {
  var shared = Set.of(@keys(Parting {}))
  own_count = shared.size
  for other in others {
    keys = Set.of(other.keys(Parting {}))
    shared.retain(key => keys.has(key))
  }

  // Usually only the values differed, and they're out already.
  if shared.size == own_count { return }

  words = @words()
  for word in words {
    pieces = @pieces(word.start, word.end, Parting {})
    unshared = pieces.filter(piece => not piece.key.is_empty() and not shared.has(piece.key))

    // If it all goes, so do marks that don't pair as brackets do, such as those of „Red“.
    if not unshared.is_empty() and unshared.size == pieces.size { @take_out(word.start, word.end) }
    for piece in unshared { @take_out(piece.start, piece.end) }
  }
}

// Returns the words that remain from `from` up to `to`, each with any signs that end it. `stays`
// says which characters are in signs.
fn Phrase.signed_words(self, from: Size, to: Size, stays: [Bool]) -> List<Word> {
  var words = @words_in(from, to, at => @is_space(at))
  for edit word in words {
    while word.end < to and stays[word.end] and is_separator(@chars[word.end]) { word.end += 1 }
  }

  words
}

// True for a word, or for a sign that stands alone. The "!" of "(Red)!" only ended what went.
fn Phrase.says_something(self, word: Word, stays: [Bool]) -> Bool {
  if not word.key.is_empty() { return true }
  is_stop = word.start > 0
    and closers.has(@chars[word.start - 1])
    and @chars[word.start..word.end].all(c => c is '.' | '!' | '?' or is_separator(c))
  stays[word.start..word.end].has(true) and not is_stop
}

// Erases a pair of brackets that has no words left, or has lost something at either end.
fn Phrase.tidy_pair(edit self, open: Size, close: Size, stays: [Bool]) {
  words = @signed_words(open + 1, close, stays).filter(word => @says_something(word, stays))
  (some(first), some(last)) = (words.first(), words.last()) else return @erase(open, close + 1)
  if @has_gap(open, first.start) or @has_gap(last.end, close + 1) {
    @erase(open, first.start)
    @erase(last.end, close + 1)
  }
}

// Of the marks that never had a partner, only round brackets go, since a quote may mean inches.
fn Phrase.tidy_brackets(edit self, stays: [Bool]) {
  var unclosed = List<Size>()
  for at in 0..@chars.size {
    c = @chars[at]
    if unclosed.find_last_where(open => openers.find(@chars[open]) == closers.find(c)) is some(n) {
      @tidy_pair(unclosed.remove(n), at, stays)
    } else if @opens(at) {
      unclosed.push(at)
    } else if c == ')' {
      @erase(at, at + 1)
    }
  }

  for at in unclosed {
    if @chars[at] == '(' { @erase(at, at + 1) }
  }
}

// Returns what goes between two words that remain. Of the marks around a gap, one at most is kept.
fn Phrase.joint(self, before: Word, after: Word) -> Text {
  var start = before.end, end = after.start
  if not @has_gap(start, end) { return @written(start, end) }
  if openers.has(@chars[after.start]) { return " " }

  while not @is_gone[start] { start += 1 }
  while not @is_gone[end - 1] { end -= 1 }
  marks = @chars[before.end..start] + @chars[end..after.start]
  match marks.first_where(c => is_separator(c) or c is '&' | '+') {
    some(mark) => if mark is ',' | ';' | ':' { "{mark} " } else { " {mark} " }
    none => " "
  }
}

// Returns what remains, with the signs that the others have too, or none if that has no word.
fn Phrase.tidied(take self, others: [Phrase]) -> Text? {
  stays = @signs_shared_with(others)
  @tidy_brackets(stays)
  words = @signed_words(0, @chars.size, stays)
    .filter(word => @says_something(word, stays) or is_bracket(@chars[word.start]))
  if words.all(word => word.key.is_empty()) { return none }

  var start = words[0].start
  while @separates(start) and not stays[start] { start += 1 }
  var text = @written(start, words[0].end)
  for at in 1..words.size {
    text.add(@joint(words[at - 1], words[at]))
    text.add(@written(words[at].start, words[at].end))
  }

  unicode.words(text).join(" ")
}

// Returns what this title shares with all the others, or none if that has no word.
pub fn Phrase.shared_with(take self, others: [Phrase]) -> Text? {
  @keep_marks_shared_with(others)
  @keep_words_shared_with(others)
  @tidied(others)
}
