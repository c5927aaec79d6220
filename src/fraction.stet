// Decimal fractions of any length, as in the 63 of 599.63 and the 42 of M42.

// The digits after the point. Trailing zeros are left off, so that each value has one spelling, and
// comparing two fractions as text compares their values.
pub type Fraction = Text where it.bytes.all(c => c.is_digit()) and not it.ends_with("0")

// Returns none unless `text` is all digits. No digits at all make zero.
pub fn parse(text: Str) -> Fraction? {
  claim (result is not none) == text.bytes.all(c => c.is_digit())
  claim if result is some(digits) {
    text.starts_with(digits) and every at in digits.size..text.size { text[at] == '0' }
  }

  Fraction.of(text.trim_end_chars("0"))
}

expect parse("630") == "63"
expect parse("007") == "007"
expect parse("00") == ""
expect parse("6x0") is none

// Returns the shortest beginning of `high` whose value is above `low`.
pub fn shortest_above(low: Fraction, high: Fraction) -> Fraction {
  require low < high
  claim low < result <= high and high.starts_with(result)
  claim every other: Fraction {
    if high.starts_with(other) and low < other { other.starts_with(result) }
  }

  at = first_difference(low, high)
  proof is_above(low.bytes, high[..=at].bytes, at)
  prove every other: Fraction {
    if high.starts_with(other) and low < other { other.size > at }
  }

  high[..=at]
}

// A `high` of none stands for one, which is above every fraction.
pub fn is_below(low: Fraction, high: Fraction?) -> Bool {
  if high is some(limit) { low < limit } else { true }
}

// Returns a short fraction about halfway between two others.
pub fn between(low: Fraction, high: Fraction?) -> Fraction {
  require is_below(low, high)
  claim low < result and is_below(result, high)

  var at = 0, ceiling = past_nine
  if high is some(limit) {
    at = first_difference(low, limit)
    ceiling = limit[at]
  }

  // Keeping a digit that's below the ceiling leaves the next place free to go up to nine.
  while ceiling - digit(low.bytes, at) < 2 {
    at += 1
    ceiling = past_nine
  }

  last = (digit(low.bytes, at) + ceiling) / 2
  digits = ending_at(low, at, last)
  proof is_above(low.bytes, digits.bytes, at)
  digits
}

// Returns the first `at` digits of `start`, followed by `last`.
fn ending_at(start: Fraction, at: Size, last: u8) -> Fraction {
  require '1' <= last <= '9'
  claim result.size == at + 1 and result[at] == last
  claim every before in 0..at { result[before] == padded(start.bytes, before) }

  var digits = ""
  for before in 0..at { digits.push(digit(start.bytes, before)) }
  digits.push(last)
  digits
}

const past_nine: u8 = '9' + 1

// Returns the first place where the digits differ.
fn first_difference(low: Fraction, high: Fraction) -> Size {
  require low < high
  claim result < high.size and rises_at(low.bytes, high.bytes, result)

  var at = 0
  while digit(low.bytes, at) == high[at] { at += 1 }

  at
}

// A fraction goes on with zeros after its last digit.
fn digit(digits: [u8], at: Size) -> u8 { digits.get(at) else '0' }

spec fn padded(digits: [u8], at: Int) -> u8 { digits.get(at) else '0' }

spec fn rises_at(low: [u8], high: [u8], at: Int) -> Bool {
  at >= 0
    and padded(low, at) < padded(high, at)
    and every before in 0..at { padded(low, before) == padded(high, before) }
}

proof fn is_above(low: [u8], high: [u8], at: Int) {
  require rises_at(low, high, at), every c in low { c >= '0' }
  claim low.less(high)

  if at > 0 and low.size > 0 and high.size > 0 { is_above(low[1..], high[1..], at - 1) }
}

// The value of some digits after the point, in units of 10 to the power of minus `places`.
pub spec fn scaled(digits: [u8], places: Int) -> Int {
  if places <= 0 or digits.size == 0 { return 0 }
  (Int(digits[0]) - Int('0')) * 10.power(places - 1) + scaled(digits[1..], places - 1)
}

// Fractions compare as their values do, however long they are.
pub proof fn ordered_by_value(a: Fraction, b: Fraction, places: Size) {
  require a.size <= places, b.size <= places
  claim (a < b) == (scaled(a.bytes, places) < scaled(b.bytes, places))

  less_is_smaller(b.bytes, a.bytes, places)
}

spec fn is_trimmed(digits: [u8]) -> Bool {
  (every c in digits { '0' <= c <= '9' }) and (digits.size == 0 or digits[digits.size - 1] != '0')
}

proof fn less_is_smaller(a: [u8], b: [u8], places: Int) {
  require is_trimmed(a), is_trimmed(b), a.size <= places, b.size <= places
  claim if a.less(b) { scaled(a, places) < scaled(b, places) }

  if a.size > 0 and b.size > 0 {
    scaled_is_in_range(a[1..], places - 1)
    less_is_smaller(a[1..], b[1..], places - 1)
  }
}

proof fn scaled_is_in_range(digits: [u8], places: Int) {
  require is_trimmed(digits), digits.size <= places
  claim 0 <= scaled(digits, places) < 10.power(places)
  claim (scaled(digits, places) == 0) == (digits.size == 0)

  if digits.size > 0 { scaled_is_in_range(digits[1..], places - 1) }
}
