test "reads each part of a call number" {
  expect parse("J 599.63 M42 v.2") == CallNumber {
    collection: "J",
    subject: Subject { class: 599, decimals: "63" },
    mark: Mark { initial: 'M', digits: "42" },
    volume: 2,
  }
}

test "case, spacing and zeros that add no value don't matter" {
  expect parse("  j\t599.630  m420 V.02 ") == parse("J 599.63 M42 v.2")
  expect parse("020.0 A0") == parse("020 A")
}

test "these call numbers are in shelf order" {
  shelf = [
    "020 Z9", "599 A1", "599.05 A1", "599.6 A1",
    "599.63 M", "599.63 M05", "599.63 M4", "599.63 M419", "599.63 M42",
    "599.63 M42 v.0", "599.63 M42 v.2", "599.63 M42 v.10",
    "599.63 M421", "599.63 M5", "599.63 N1", "599.631 A1", "599.7 A1", "600 A1",
    "J 001 A1", "JF 000 A1", "REF 000 A1",
  ]
  for at in 1..shelf.size { expect parse(shelf[at - 1]) < parse(shelf[at]) }
}

test "says which part is wrong" {
  expect parse(each("J2 599 M4", "J-F 599 M4", "M42")) fails :bad_collection
  expect parse(
    each("", "J", "J M42", "92 M4", "1000 M4", "599. M4", "599.6.3 M4", "+99 M4")
  ) fails :bad_subject
  expect parse(each("599", "599 42", "599 Mc4", "599 M4a", "599 É4", "599 v.2")) fails :bad_mark
  expect parse(
    "599 M4 {each("2", "v.", "v.-1", "v.+1", "v.1.5", "c.2", "v.1 v.2")}"
  ) fails :bad_volume
  expect parse("599 ? v.2") fails :no_mark_yet
  expect parse("599 M4 v.9223372036854775808") fails :huge_volume
}

test "a call number reads back as it's printed" (number: CallNumber) {
  expect parse("{number}") == number
}

test "any text is read or refused" (text: Text) {
  _ = parse(text) catch _ { return }
}
