// Names the kinds of mark that a title can have. A mark is any punctuation or symbol.
import unicode

// Each opening bracket or quote is in the same position as the one that closes it.
pub const openers: List<Char> = `([{（【“«"`.char_list()
pub const closers: List<Char> = `)]}）】”»"`.char_list()

// Most characters are plain letters and digits, which needn't be looked up.
pub fn is_mark(c: Char) -> Bool {
  c is not 'a'..='z' | 'A'..='Z' | '0'..='9' and unicode.is_punctuation_or_symbol(c)
}

pub fn is_separator(c: Char) -> Bool {
  c is ',' | ';' | ':' | '-' | '/' | '|' | '–' | '—' | '·' | '•'
}

pub fn is_dash(c: Char) -> Bool { c is '-' | '–' }

pub fn is_opening_bracket(c: Char) -> Bool { c != '"' and openers.has(c) }

pub fn is_closing_bracket(c: Char) -> Bool { c != '"' and closers.has(c) }

pub fn is_bracket(c: Char) -> Bool { is_opening_bracket(c) or is_closing_bracket(c) }

pub fn is_quote(c: Char) -> Bool { c is '"' | '\'' | '‘' | '’' | '‚' | '„' | '‹' | '›' }

pub fn means_and(c: Char) -> Bool { c is '&' | '+' }

// A link can stand between a name and a value as a separator does, as it does in "Tee + Red" and in
// "Tee ~ Red". But it can also be part of the name, as in "Case S24 +".
pub fn is_link(c: Char) -> Bool { means_and(c) or c is '*' | '~' }
