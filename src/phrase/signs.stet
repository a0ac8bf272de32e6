// Finds a title's signs, which are the marks that may say something about its product, as those in
// "Card 50 €", "Bracelet O-" and "Case S24 +" do. Brackets and separators between words don't.
part of phrase

data Sign { start: Size, end: Size, text: Text }

// True if there's nothing on one side of these marks but the end of the title or of its brackets.
fn Phrase.dangles(self, start: Size, end: Size) -> Bool {
  before = @chars[..start].find_last_where(c => not c.is_space()) else return true
  after = @chars[end..].first_where(c => not c.is_space()) else return true
  @opens(before) or is_closing_bracket(after)
}

// Returns the end of the separators that start here, which may have spaces among them.
fn Phrase.end_of_separators(self, start: Size) -> Size {
  var end = start + 1
  for at in start + 1..@chars.size {
    if @separates(at) { end = at + 1 } else if not @is_space(at) { break }
  }

  end
}

// Returns the signs that remain. A mark that's repeated is one sign, so "★★" isn't "★★★".
fn Phrase.signs(self) -> List<Sign> {
  var signs = List<Sign>(), start: Size = 0
  while start < @chars.size {
    c = @chars[start]
    var end = start + 1, is_sign = @is_trailing_dash(start)
    if @separates(start) and not is_sign {
      end = @end_of_separators(start)
      is_sign = @dangles(start, end)
    } else if is_mark(c) and not is_separator(c) and not is_bracket(c) {
      while @chars.get(end) == c and not @is_gone(end) { end += 1 }
      is_sign = true
    }

    if is_sign and not @has_gap(start, end) {
      signs.push(Sign { start, end, text: @written(start, end) })
    }

    start = end
  }

  signs
}

// True for a separator, a lone link or a paired quote that's beside what went. A separator after it
// shows that it wasn't linking anything, as in "S24 +/Red".
fn Phrase.served_what_went(self, sign: Sign) -> Bool {
  c = @chars[sign.start]
  may_link = is_link(c) or (is_quote(c) and @chars.count(is_quote) > 1)
  if not is_separator(c) and not (may_link and sign.end == sign.start + 1) { return false }

  // Spaces may be between them, and so may the brackets of what went.
  for at in reverse 0..sign.start {
    if @is_gone(at) { return true }
    if not @is_space(at) and not closers.has(@chars[at]) { break }
  }

  for at in sign.end..@chars.size {
    if @is_gone(at) { return not is_separator(@chars[at]) }
    if not @is_space(at) and not openers.has(@chars[at]) { break }
  }

  false
}
