import ./box_labels
import ./samples { Piece }

test "books belong to the heading above them" {
  boxes = parse("100 A1\n\n[ Box 1 ]\n200 B2 | Bii\n300 C3 | | A | B\n[Spare]")
  expect boxes.map(box => box.name) == [none, "Box 1", "Spare"]
  expect boxes.map(box => box.books.map(book => book.line_number)) == [[1], [4, 5], []]
}

test "a list from Windows reads the same" {
  expect parse("\u{feff}[Box 1]\r\n100 A1\t| Ali\r\n") == parse("[Box 1]\n100 A1\t| Ali")
}

test "a bad line is refused by its number" {
  line = each(
    "[Box 2",
    "[ ]",
    "[\u{200e}]",
    "[Box 1]",
    "100 | Ali",
    "| Ali",
    "100 A1 | Ali\r200 B2",
    "[\u{1b}c]",
  )
  expect parse("[Box 1]\n\n{line}\n") fails Refusal { line_number: 3, .. }
}

test "a damaged list is read or refused" (position: u8, new_char: Char) {
  list = "[Box 1]\nJ 599.63 M42 v.2 | Mwangi | Camels\n"
  at = Int(position) % list.size
  _ = parse("{list[..at]}{new_char}{list[at + 1..]}") catch _ { return }
}

fn in_brackets(text: Str, is_wanted: Bool) -> Text {
  if is_wanted { "[{text}]" } else { text }
}

// Joining two files runs a heading and a book together, if the first has no last line ending.
test "a book is read or refused, whatever brackets are on its line" {
  subject = in_brackets("599.63", each(false, true))
  mark = in_brackets("M42", each(false, true))
  rest = each("", " [v.2]", " | [Mwangi]", " | Mwangi | Camels [2nd ed.]", " | | [Camels [sic]]")
  line = "{each("", " ", "[Red]", "[Red [old]] ")}{subject} {mark}{rest}{each("", " ", "[Blue]")}"
  boxes = parse(line) catch refusal {
    expect refusal.line_number == 1
    return
  }

  expect boxes.flat_map(box => box.books).map(book => book.text) == [line]
}

test "no book's line can name a box, in a list or in LABELS" (number: CallNumber, is_new: Bool) {
  var parts = number.parts()
  if is_new {
    parts[if number.collection.is_empty() { 1 } else { 2 }] = "?"
  }

  padding = each("", " \t", "\u{200e}")
  rest = each("|", " | Mwangi", "| | Camels: A Life [large print]")
  line = "{padding}{parts.join(each(" ", "\u{a0}"))}{padding}{rest}"
  expect parse("[Red]\n [{line}] \n600 B2") fails Refusal { line_number: 2, .. }
  expect entries("[Red]\n[{line}]\n600 B2") fails Refusal { line_number: 2, .. }
  expect box_labels.parse("Red: all call numbers\n{line}: empty") fails Refusal {
    line_number: 2,
    ..,
  }
}

test "a box's name may have brackets and bars in it" {
  name = each(
    "Red [old]",
    "[Red]",
    "[Red] [Blue]",
    "Red | Blue",
    "599.63 | Camels",
    "Red | 599.63 M42 | Blue",
  )
  expect parse("[{name}]").map(box => box.name) == [name]
}

// These are all of Unicode's line breaks.
test "whatever breaks a line, the book after it is read or the list is refused" {
  line_break = each("\n", "\r\n", "\r", "\u{b}", "\u{c}", "\u{85}", "\u{2028}", "\u{2029}")
  first = each("", "[Red]", "100 A1", "100 A1 | Ali", "100 A1 | Ali | Ants")
  last = each("200 B2", "200 B2 | Bii | Bees [braille]")
  list = "{first}{line_break}{last}"
  boxes = parse(list) catch _ {
    expect not line_break.ends_with("\n")
    expect entries(list) fails Refusal { line_number: 1, .. }
    return
  }

  expect boxes.flat_map(box => box.books).last()?.text == last
  expect entries(list).last()?.line_number == 2
}

test "no two boxes have names that look the same" (pieces: List<Piece>) {
  (plain, odd) = samples.typed_twice(pieces)
  expect parse("[Box {plain}]\n[Box {odd}]") fails Refusal { line_number: 2, .. }
  expect parse("[Box {odd}]\n[Box {plain} 2]").size == 2
}

test "the kind of quote, dash or ellipsis tells boxes apart" {
  expect parse("[A\"]\n[A”]\n[A-]\n[A--]\n[A–]\n[A...]\n[A…]").size == 7
}
