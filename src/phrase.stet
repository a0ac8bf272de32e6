// A title that words are taken out of. It remembers where they were, so that the punctuation that
// only served them can go too.
//
// This file reads the title. Its parts take out the item's values, keep what the other titles
// share, and then tidy what's left.
part phrase/values, phrase/signs, phrase/sharing, phrase/tidying

import unicode
import ./marks {
  closers, is_bracket, is_closing_bracket, is_dash, is_link, is_mark, is_opening_bracket, is_quote,
  is_separator, openers,
}

pub type Phrase { chars: List<Char>, is_gone: List<Bool> }

// A word that's all punctuation, such as "&", has an empty key.
data Word { start: Size, end: Size, key: Text }

// Whether hyphens, and slashes between digits, part the words around them. Usually they join them.
pub data Parting { hyphens: Bool = false, slashes: Bool = false }

pub fn Phrase.new(text: Str) -> Phrase {
  chars = text.char_list()
  Phrase { is_gone: List.filled(chars.size, false), chars }
}

fn Phrase.written(self, start: Size, end: Size) -> Text {
  var text = ""
  for c in @chars[start..end] { text.push_char(c) }
  text
}

fn Phrase.has_gap(self, start: Size, end: Size) -> Bool { @is_gone[start..end].has(true) }

fn Phrase.erase(edit self, start: Size, end: Size) {
  for at in start..end { @is_gone[at] = true }
}

fn Phrase.is_space(self, at: Size) -> Bool { @chars[at].is_space() }

// A straight quote only opens at the start of a word, since elsewhere it may mean inches.
fn Phrase.opens(self, at: Size) -> Bool {
  openers.has(@chars[at]) and (@chars[at] != '"' or at == 0 or @is_space(at - 1))
}

// True at the start of "5", ".50", "$5" or "½".
fn Phrase.starts_number(self, start: Size) -> Bool {
  var at = start
  if @chars.get(at) is some(c) and unicode.category(c) is :currency_symbol { at += 1 }
  if @chars.get(at) is some('.' | ',') { at += 1 }
  @chars.get(at) is some(digit) and unicode.category(digit) is :decimal_number | :other_number
}

// True for the dash in "-5°C", "S/-5°C" or "(-.50)", but not for the one in "Mark-5".
fn Phrase.is_minus(self, at: Size) -> Bool {
  if not is_dash(@chars[at]) or not @starts_number(at + 1) { return false }
  if at == 0 { return true }

  // A quote that ends a word isn't the number's own, as in 10"-12".
  before = @chars[at - 1]
  if before == '"' {
    return at == 1 or @is_space(at - 2) or is_mark(@chars[at - 2])
  }

  before.is_space() or is_separator(before) or is_bracket(before)
}

// True for the dash in "O-" or "O-/Red", but not for the one in "Tee-Red" or "Tee-(Red)".
fn Phrase.is_trailing_dash(self, at: Size) -> Bool {
  if not is_dash(@chars[at]) or at == 0 or @is_space(at - 1) or is_mark(@chars[at - 1]) {
    return false
  }

  next = @chars.get(at + 1) else return true
  next.is_space() or closers.has(next) or (is_separator(next) and not is_dash(next))
}

fn Phrase.separates(self, at: Size) -> Bool { is_separator(@chars[at]) and not @is_minus(at) }

fn Phrase.is_digit(self, at: Size) -> Bool { @chars.get(at) is some(c) and c.is_digit() }

fn Phrase.is_between_digits(self, at: Size) -> Bool {
  at > 0 and @is_digit(at - 1) and @is_digit(at + 1)
}

// True for punctuation that parts two words even with no space, as in "Blue/S" or "Tee(Red)". It
// may in "30/32", but never does in "Men's" or "1/2".
fn Phrase.parts_words(self, at: Size, parting: Parting) -> Bool {
  c = @chars[at]
  if is_bracket(c) { return true }
  if @is_between_digits(at) {
    return c == '/' and parting.slashes and ((at > 1 and @is_digit(at - 2)) or @is_digit(at + 2))
  }

  is_separator(c) and (c != '-' or parting.hyphens)
}

// Returns the words that remain from `from` up to `to`, without the separators that follow them.
fn Phrase.words_in(self, from: Size, to: Size, is_break: fn(Size) -> Bool) -> List<Word> {
  var words = List<Word>(), start = from
  for at in from..=to {
    if at < to and not @is_gone[at] and not is_break(at) { continue }
    if start < at {
      var end = at
      while end > start + 1 and is_separator(@chars[end - 1]) { end -= 1 }
      bare = @written(start, end)
      key = unicode.name_key(unicode.trim_where(bare, is_mark))
      words.push(Word { start, end, key })
    }

    start = at + 1
  }

  words
}

fn Phrase.words(self) -> List<Word> { @words_in(0, @chars.size, at => @is_space(at)) }

// Returns the smallest words from `from` up to `to`, and the marks that stand alone among them.
fn Phrase.pieces(self, from: Size, to: Size, parting: Parting) -> List<Word> {
  @words_in(from, to, at => @is_space(at) or @parts_words(at, parting))
}

// A value is found by these, since any punctuation may be around it.
fn Phrase.smallest_words(self, parting: Parting) -> List<Word> {
  @pieces(0, @chars.size, parting).filter(word => not word.key.is_empty())
}

// Returns the words that remain, in order, without their case or the marks around them.
pub fn Phrase.keys(self, parting: Parting) -> List<Text> {
  @smallest_words(parting).map(word => word.key)
}

// Takes out the words from `from` up to `to`, with their own brackets and the separators that touch
// them.
fn Phrase.take_out(edit self, from: Size, to: Size) {
  var start = from, end = to
  while start > 0 and is_opening_bracket(@chars[start - 1]) { start -= 1 }
  while start > 0 and is_separator(@chars[start - 1]) and not @is_trailing_dash(start - 1) {
    start -= 1
  }

  while end < @chars.size and is_closing_bracket(@chars[end]) { end += 1 }
  while end < @chars.size and @separates(end) { end += 1 }
  @erase(start, end)
}
