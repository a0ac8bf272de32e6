// A title that words are taken out of. It remembers where they were, so that the punctuation that
// only served them can go too.
//
// This file reads the title. Its parts take out the item's values, keep what the other titles
// share, and then tidy what's left.
part phrase/values, phrase/signs, phrase/sharing, phrase/tidying

import unicode
import ./marks {
  closers, is_bracket, is_closing_bracket, is_dash, is_link, is_mark, is_opening_bracket, is_quote,
  is_separator, means_and, openers,
}

pub type Phrase { chars: List<Char>, fates: List<Fate> }

// What has become of a character. One that's pinned is in a sign that stays, so it counts even
// where other punctuation would be tidied away.
type Fate = present | pinned | gone

// A run of characters that nothing parts.
data Token { start: Size, end: Size, kind: Kind }

// A word is compared by its key, which doesn't have its case or the marks around it. A lone mark is
// all punctuation, such as "&" or "★★".
type Kind = word(key: Text) | lone_mark

// What parts two tokens, besides a space or a gap where something went.
pub table Parting     | by_punctuation: Bool | by_hyphens: Bool | by_slashes_in_digits: Bool {
  spaces              | false                | false            | false
  punctuation         | true                 | false            | false
  hyphens             | true                 | true             | false
  slashes             | true                 | false            | true
  hyphens_and_slashes | true                 | true             | true
}

fn Token.is_word(self) -> Bool { @kind is :word(_) }

pub fn Phrase.new(text: Str) -> Phrase {
  chars = text.char_list()
  Phrase { fates: List.filled(chars.size, Fate.present), chars }
}

fn Phrase.written(self, start: Size, end: Size) -> Text {
  var text = ""
  text.reserve(end - start)
  for c in @chars[start..end] { text.push_char(c) }
  text
}

fn Phrase.is_gone(self, at: Size) -> Bool { @fates[at] is :gone }

fn Phrase.is_pinned(self, at: Size) -> Bool { @fates[at] is :pinned }

fn Phrase.has_gap(self, start: Size, end: Size) -> Bool { @fates[start..end].has(:gone) }

fn Phrase.erase(edit self, start: Size, end: Size) {
  for at in start..end { @fates[at] = :gone }
}

fn Phrase.is_space(self, at: Size) -> Bool { @chars[at].is_space() }

// A straight quote only opens at the start of a word, since elsewhere it may mean inches.
fn Phrase.opens(self, at: Size) -> Bool {
  openers.has(@chars[at]) and (@chars[at] != '"' or at == 0 or @is_space(at - 1))
}

// True at the start of "5", ".50", "$5" or "½".
fn Phrase.starts_number(self, start: Size) -> Bool {
  var at = start
  if @chars.get(at) is some(c) and unicode.category(c) is :currency_symbol { at += 1 }
  if @chars.get(at) is some('.' | ',') { at += 1 }
  @chars.get(at) is some(digit) and unicode.category(digit) is :decimal_number | :other_number
}

// True for the dash in "-5°C", "S/-5°C" or "(-.50)", but not for the one in "Mark-5".
fn Phrase.is_minus(self, at: Size) -> Bool {
  if not is_dash(@chars[at]) or not @starts_number(at + 1) { return false }
  if at == 0 { return true }

  // A quote that ends a word isn't the number's own, as in 10"-12".
  before = @chars[at - 1]
  if before == '"' {
    return at == 1 or @is_space(at - 2) or is_mark(@chars[at - 2])
  }

  before.is_space() or is_separator(before) or is_bracket(before)
}

// True for the dash in "O-" or "O-/Red", but not for the one in "Tee-Red" or "Tee-(Red)".
fn Phrase.is_trailing_dash(self, at: Size) -> Bool {
  if not is_dash(@chars[at]) or at == 0 or @is_space(at - 1) or is_mark(@chars[at - 1]) {
    return false
  }

  next = @chars.get(at + 1) else return true
  next.is_space() or closers.has(next) or (is_separator(next) and not is_dash(next))
}

fn Phrase.separates(self, at: Size) -> Bool { is_separator(@chars[at]) and not @is_minus(at) }

fn Phrase.is_digit(self, at: Size) -> Bool { @chars.get(at) is some(c) and c.is_digit() }

fn Phrase.is_between_digits(self, at: Size) -> Bool {
  at > 0 and @is_digit(at - 1) and @is_digit(at + 1)
}

// Brackets and separators can part two words with no space, as in "Blue/S" or "Tee(Red)". A slash
// may in "30/32", but nothing does in "Men's" or "1/2".
fn Phrase.is_break(self, at: Size, parting: Parting) -> Bool {
  c = @chars[at]
  if @is_gone(at) or c.is_space() { return true }
  if not parting.by_punctuation { return false }
  if is_bracket(c) { return true }
  if not is_separator(c) { return false }
  if @is_between_digits(at) {
    is_long = (at > 1 and @is_digit(at - 2)) or @is_digit(at + 2)
    return c == '/' and parting.by_slashes_in_digits and is_long
  }

  c != '-' or parting.by_hyphens
}

// Returns the token for these characters. It leaves off the separators at their end, apart from
// those that are pinned to it, as in "O-".
fn Phrase.token(self, start: Size, limit: Size) -> Token {
  var end = limit
  while end > start + 1 and is_separator(@chars[end - 1]) { end -= 1 }
  while end < limit and @is_pinned(end) { end += 1 }

  key = unicode.name_key(unicode.trim_where(@written(start, end), is_mark))
  Token { start, end, kind: if key.is_empty() { :lone_mark } else { :word(key) } }
}

// Returns the words and lone marks that remain, from `from` up to `to` or else the title's end.
fn Phrase.tokens(self, parting: Parting, from: Size = 0, to: Size? = none) -> List<Token> {
  end = to else @chars.size
  var tokens = List<Token>(), start = from
  for at in from..=end {
    if at < end and not @is_break(at, parting) { continue }
    if start < at { tokens.push(@token(start, at)) }
    start = at + 1
  }

  tokens
}

// Returns the keys of the words that remain, in order.
pub fn Phrase.keys(self) -> List<Text> {
  @tokens(:punctuation).filter_map(token => if token.kind is :word(key) { key } else { none })
}

// Takes out the words from `from` up to `to`, with their own brackets and the separators that touch
// them.
fn Phrase.take_out(edit self, from: Size, to: Size) {
  var start = from, end = to
  while start > 0 and is_opening_bracket(@chars[start - 1]) { start -= 1 }
  while start > 0 and is_separator(@chars[start - 1]) and not @is_trailing_dash(start - 1) {
    start -= 1
  }

  while end < @chars.size and is_closing_bracket(@chars[end]) { end += 1 }
  while end < @chars.size and @separates(end) { end += 1 }
  @erase(start, end)
}
