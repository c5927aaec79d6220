import ./call_number

fn refusal_of(text: Str) -> Text {
  _ = parse(text) catch refusal { return "{refusal.line_number}: {refusal.reason}" }
  "accepted"
}

test "labels are printed as they were read" {
  text = each(
    "Only: all call numbers\n",
    "A: empty\nB: before J\nC: empty\nD: from J, before J 599.63 M42 v.2\nE: from J 599.63 M42 v.2\nF: empty\n",
    "Camel 1: left: before 600 A\n[Old] crate: from 600\n",
    "A: before FROM\nB: from FROM\n",
    "A: from 000, before 600\nB: from 600\n",
  )
  expect format(parse(text)) == text
}

test "blank lines, spaces, case and idle zeros don't count, but a border keeps its spelling" {
  labels = parse("\u{feff} A :before  j 599.630 m420 V.02\r\n \r\nB:\tfrom J 599.63 M42 v.2 ")
  expect labels[0].end.place == :at(call_number.parse("J 599.63 M42 v.2"))
  expect format(labels) == "A: before j 599.630 m420 V.02\nB: from J 599.63 M42 v.2\n"
}

test "a line that isn't a label is refused" {
  line =
    each("B", "B:", "B: 600", "B: spare", "B: From 600", "B: before 700, from 600", "B: from 600,")
  expect refusal_of("A: before 600\n\n{line}") == "3: {Mistake.not_a_label.message}"
}

test "a border has to be the beginning of a call number" {
  border =
    each("", "6", "J 60", "600.", "600 ?", "600 v.2", "600 A v.", "600 before 700", "J2", "é")
  expect refusal_of("A: before {border}") == "1: {Mistake.bad_border.message}"
}

test "a name has to be one that a heading could have" {
  expect refusal_of("{each("", " \u{200e}", "A]", "[A")}: all call numbers")
    == "1: {box_names.Mistake.bad_label.message}"
  expect refusal_of("A: empty\rB: all call numbers") == "1: the line has a control character in it"
}

test "a repeated name is refused, however it's typed" {
  expect refusal_of("Jo's box: before 600\nJo’s  box: empty") == "2: Jo’s  box is labeled twice"
  expect refusal_of("Box: before 600\nbox: from 600") == "accepted"
}

test "ranges have to meet, in order" {
  expect refusal_of("A: from 100") == "1: {Mistake.gap.message}"
  expect refusal_of("A: before 599.6\nS: empty\nB: from 599.63") == "3: {Mistake.gap.message}"
  expect refusal_of(
    "A: before 600\nB: {each("from 599", "from 000", "before 700", "all call numbers")}"
  ) == "2: {Mistake.overlap.message}"
  expect refusal_of("A: all call numbers\nB: from 600") == "2: {Mistake.overlap.message}"
  expect refusal_of("A: before 600\nB: from 600, before {each("500", "600.0")}\nC: from 500")
    == "2: {Mistake.backward.message}"
}

test "ranges have to cover every call number" {
  expect refusal_of("A: before 300\nB: from 300, before J\nC: empty")
    == "2: no label covers the range \"from J\""
  expect refusal_of(each("", "\n", "A: empty"))
    == "1: no label covers the range \"all call numbers\""
}

test "a damaged file is read or refused" (position: u8, new_char: Char) {
  text = "A: before J 599.6\nS: empty\nB: from J 599.6, before K 100 M4 v.2\nC: from K 100 M4 v.2\n"
  at = Int(position) % text.size
  _ = parse("{text[..at]}{new_char}{text[at + 1..]}") catch _ { return }
}
