// Decimal fractions of any length, as in the 63 of 599.63 and the 42 of M42.

// The digits after the point. Trailing zeros are left off, so that each value has one spelling, and
// comparing two fractions as text compares their values.
pub type Fraction = Text where it.bytes.all(c => c.is_digit()) and not it.ends_with("0")

// Returns none unless `text` is all digits. No digits at all make zero.
pub fn parse(text: Str) -> Fraction? { Fraction.of(text.trim_end_chars("0")) }

expect parse("630") == "63"
expect parse("007") == "007"
expect parse("00") == ""
expect parse("6x0") is none
