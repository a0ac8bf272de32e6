// Puts values in order if they're all letter sizes, or all numbers of one unit.

// Values are named in this module as `spelling.key` gives them.
table letter_size(value: Str) -> Int? {
  "xxs"           => 0
  "xs"            => 1
  "s" or "small"  => 2
  "m" or "medium" => 3
  "l" or "large"  => 4
  "xl"            => 5
  "xxl" or "2xl"  => 6
  "xxxl" or "3xl" => 7
  "4xl"           => 8
  "5xl"           => 9
  else            => none
}

const digits = ascii_set("0123456789")

// The digits stay as text, so that a number of any length is exact. They have no zeros at the start
// of `whole` or the end of `fraction`, and zero isn't negative.
data Amount { is_negative: Bool, whole: Str, fraction: Str, unit: Str }

// Returns the digits that the text starts with, and the rest of it.
fn cut_digits(text: Str) -> (Str, Str)? {
  end = text.skip(0, digits)
  if end == 0 { none } else { (text[..end], text[end..]) }
}

fn cut_fraction(text: Str) -> (Str, Str)? { cut_digits(try text.strip_prefix(".")) }

fn amount_in(value: Str) -> Amount? {
  (before_point, rest) = try cut_digits(value.trim_prefix("-"))
  (after_point, unit) = cut_fraction(rest) else ("", rest)
  whole = before_point[before_point.skip(0, "0")..]
  var fraction = after_point
  while fraction.strip_suffix("0") is some(shorter) { fraction = shorter }

  is_zero = whole.is_empty() and fraction.is_empty()
  Amount { is_negative: value.starts_with("-") and not is_zero, whole, fraction, unit: unit.trim() }
}

fn Amount.is_nearer_zero(self, other: Amount) -> Bool {
  (@whole.size, @whole, @fraction) < (other.whole.size, other.whole, other.fraction)
}

fn Amount.is_below(self, other: Amount) -> Bool {
  if @is_negative != other.is_negative { return @is_negative }
  if @is_negative { other.is_nearer_zero(self) } else { @is_nearer_zero(other) }
}

// Values that tie, or that aren't all on one scale, stay in the order that they came in.
pub fn sorted(values: [Text]) -> List<Text> {
  if values.all(value => letter_size(value) is not none) {
    return values.sorted_by(value => letter_size(value) else panic("they're all sizes"))
  }

  var amounts = List<(Amount, Str)>()
  for value in values {
    amount = amount_in(value) else return values
    if amounts.first() is some((first, _)) and first.unit != amount.unit { return values }
    amounts.push((amount, value))
  }

  amounts.sort_with((a, b) => a.0.is_below(b.0))
  amounts.map(((_, value)) => "{value}")
}
