import ./call_number
import ./samples { TitlePart }

// The marks on each line, after coining.
fn marks_for(lines: [Str]) -> Text {
  entries = packing_list.entries(coin(lines.join("\n")))
  entries.map(entry => "{entry.number.mark else panic("a ? is left")}").join(" ")
}

test "a new title goes between its neighbors, wherever they're listed" {
  expect marks_for(["599 M43 | Mwangi | Zebras", "599 ? | Muli | Lions", "599 M42 | Mbiti | Ants"])
    == "M43 M425 M42"
}

test "only books in the same collection and subject are neighbors" {
  expect marks_for(["J 599 M85 | Muli | A", "599.6 M85 | Muli | B", "599.0 ? | Muli | C"])
    == "M85 M85 M85"
}

test "volumes and copies share a mark, and an author's other titles don't" {
  expect marks_for([
    "599 M4 v.1 | Muli | Lions",
    "599 ? v.2 | MULI | lions",
    "599 ? v.1 | Muli | Zebras",
    "599 ? v.2 | Muli | Zebras",
    "599 ? | Muli | Ants",
  ]) == "M4 M4 M85 M85 M35"
}

test "a volume shares its title's mark, whichever apostrophe was typed" {
  expect marks_for([
    "599 N3 | Ngala | Ants",
    "599 N4 v.1 | Ng'ang'a | Camel's Tale",
    "599 ? v.2 | Ng´ang´a | Camel's Tale",
    "599 ? v.3 | Ng'ang'a | Camel’s Tale",
    "599 ? | Ng`ang`a | Zebras",
  ]) == "N3 N4 N4 N4 N43"
}

test "a character that can't be seen doesn't move a book or split a set" {
  expect marks_for(["599 M2 | \u{200b}Muli | Ants", "599 ? | Mbiti | Lions"]) == "M2 M15"
  expect marks_for([
    "599 M4 v.1 | Muli | Lions: A Life",
    "599 ? v.2 | Muli | Lions: A Life\u{200e}",
    "599 ? v.3 | Muli | Lions : A Life",
  ]) == "M4 M4 M4"
}

test "a book with no name keeps its mark to itself, and is nobody's neighbor" {
  expect marks_for(["599 M85", "599 A5 | Абай", "599 ? | Muli | Lions"]) == "M85 A5 M87"
}

test "a book with no author files under its title" {
  expect marks_for(["599 ? | | The Camel"]) == "C36"
}

test "the A of A-Z is no article" {
  expect marks_for(["599 ? | | A-Z of Camels"]) == "A29"
  expect marks_for(["599 M4 | Muli | Ants", "599 ? | Muli | A-Z of Camels"]) == "M4 M35"
}

test "a title files at the earliest of its spellings, marked or new" {
  labor = "916 M5 | Mbiti | Labor"
  expect marks_for([labor, "916 ? | Mbiti | L'Eau", "916 ? | Mbiti | L' Eau"]) == "M5 M35 M35"
  expect marks_for([
    "916 M2 | Mbiti | L'Eau",
    "916 {each("M2", "?")} | Mbiti | L' Eau",
    "916 ? | Mbiti | Labor",
  ]) == "M2 M2 M35"
  expect marks_for(["916 M7 | Mbiti | L' Eau", "916 M6 | Mbiti | L'Eau", "916 ? | Mbiti | L' Eau"])
    == "M7 M6 M6"
}

test "a spelling in another subject, or by another author, doesn't move a title" {
  other = each("917 M1 | Mbiti", "J 916 M1 | Mbiti", "916 M1 | Mazrui", "916 M1 |")
  expect marks_for(["{other} | L' Eau", "916 M5 | Mbiti | Labor", "916 ? | Mbiti | L'Eau"])
    == "M1 M5 M55"
}

test "a title with no author gets the letter of its earliest spelling that has one" {
  expect marks_for(["599 ? | | A -Z of Camels", "599 ? | | A-Z of Camels"]) == "A29 A29"
  (first, second) = each(("A-1", "A -1"), ("A -1", "A-1"))
  expect marks_for(["599 A5 | | {first} Camels", "599 ? | | {second} Camels"]) == "A5 A5"
}

test "a misfiled book only blocks the gap where the marks run backward" {
  shelf = "599 A3 | Adams\n599 Z5 | Baker\n599 C5 | Clark\n599 E9 | Evans\n"
  expect coin(shelf + "599 ? | Davis | Ants") == shelf + "599 D38 | Davis | Ants\n"
  expect coin(shelf + "599 ? | Brown | Ants") fails Refusal {
    line_number: 5,
    reason: "no mark that begins with B fits after Z5 (line 2) and before C5 (line 3)",
  }
}

test "two gaps that overlap on a misfiled shelf don't give out the same mark" {
  expect marks_for([
    "599 ? | Muli | Ants",
    "599 M9 | Muli | Bees",
    "599 M1 | Muli | Cats",
    "599 ? | Muli | Zebras",
  ]) == "M85 M9 M1 M87"
}

test "a new book needs a title and a letter to file under" {
  expect coin(
    each(
      "599 ?",
      "599 ? | Muli",
      "599 ? | Muli | \u{200e}",
      "599 ? | Абай | Ants",
      "599 ? | | 101 Ants",
    )
  ) fails Refusal { line_number: 1, .. }
}

test "two boxes with one name are refused, as by every other command" {
  expect coin("[Red]\n599 ? | Muli | Ants\n[ Red ]") fails Refusal {
    line_number: 3,
    reason: "Red is listed twice",
  }
}

// Each line that's offered a mark, and that mark.
fn offers_for(lines: [Str]) -> Text {
  offers = offered_marks(packing_list.entries(lines.join("\n")))
  offers.map((line_number, mark) => "{line_number}:{mark}").sorted().join(" ")
}

test "a new book is offered its author's lowest mark from any other collection or subject" {
  expect offers_for([
    "J 510 ? | Mbiti | Ants",
    "510 M5 | Mbiti | Bees",
    "520 m4190 v.2 | MBÍTI",
    "530 M42 | Mbiti | Cats",
    "510.1 ? | Mbiti | Dogs",
    "510.1 ? | Mbiti, Joy | Eels",
  ]) == "1:M419 5:M419"
}

test "only a mark of the author's letter and a digit is offered" {
  odd = "510 {each("K5", "N1", "M", "M00", "?")} | Mbiti | Ants"
  expect offers_for([odd, "520 ? | Mbiti | Bees"]) == ""
  expect offers_for([odd.replace("?", "M7"), "520 ? | Mbiti | Bees", "530 M07 | Mbiti"]) == "2:M07"
}

test "any marked book by the author in the same subject stops an offer" {
  here = "j 520.0 {each("M6", "K5", "M")} | MBITI"
  expect offers_for(["510 M42 | Mbiti | Ants", "J 520 ? | Mbiti | Bees", here]) == ""
}

test "a book with no author has no part in an offer, though it files like an author" {
  expect offers_for(["510 M6 | | Milk", "520 ? | Milk | Goats", "530 ? | | Milk"]) == ""
  expect offers_for([
    "510 M6 | Milk | Cows",
    "520 ? | Milk | Goats",
    "520 M7 | | Milk",
    "530 ? | | Milk",
  ]) == "2:M6"
}

test "a mark that's on the wrong side of a neighbor, or is in use, isn't borrowed" {
  (neighbor, marks) = each(
    ("M5 | Mazrui | Cats", "M5 M55"),
    ("M4 | Muli | Cats", "M4 M35"),
    ("M42 | Mazrui | Cats", "M42 M46"),
    ("M42 | Muli | Cats", "M42 M35"),
    ("M42", "M42 M35"),
  )
  expect marks_for(["510 M42 | Mbiti | Ants", "520 {neighbor}", "520 ? | Mbiti | Bees"])
    == "M42 {marks}"
}

test "a higher mark isn't borrowed in place of the lowest" {
  expect marks_for([
    "510 M42 | Mbiti | Ants",
    "510 M7 | Mbiti | Bees",
    "520 M5 | Mazrui | Cats",
    "520 ? | Mbiti | Dogs",
  ]) == "M42 M7 M5 M55"
}

test "of an author's new titles in one subject, the one that files first borrows" {
  expect marks_for(["510 M42 | Mbiti | Bees", "520 ? | Mbiti | Zebras", "520 ? | Mbiti | Ants"])
    == "M42 M46 M42"
}

test "of two authors whose marks are equal or out of order, the one that files first borrows" {
  expect marks_for([
    "510 M5 | Mbiti | Ants",
    "520 {each("M4", "M5")} | Muli | Bees",
    "530 ? | Muli | Cats",
    "530 ? | Mbiti | Dogs",
  ]).ends_with(" M85 M5")
}

test "other new titles make way for a borrowed mark, even from another gap of a misfiled shelf" {
  expect marks_for(["510 M2 | Mbiti | Ants", "520 ? | Mazrui | Bees", "520 ? | Mbiti | Cats"])
    == "M2 M15 M2"
  expect marks_for([
    "510 M39 | Muli | Ants",
    "520 ? | Mazrui | Bees",
    "520 M9 | Mbiti | Cats",
    "520 M1 | Moi | Dogs",
    "520 ? | Muli | Eels",
  ]) == "M39 M395 M9 M1 M39"
}

test "a refusal names the marked books that leave no room, and not one that borrows" {
  list = "510 B7 | Baker\n520 B5 | Abdi\n520 C5 | Clark\n520 ? | Ali | Ants\n520 ? | Baker | Bees"
  expect coin(list) fails Refusal {
    line_number: 4,
    reason: "no mark that begins with A fits after B5 (line 2) and before C5 (line 3)",
  }
}

test "a book with no author that files just as a borrower does is its copy, in either order" {
  (first, second) = each(("Milk", ""), ("", "Milk"))
  expect marks_for(["510 M6 | Milk | Goats", "520 ? | {first} | Milk", "520 ? | {second} | Milk"])
    == "M6 M6 M6"
}

test "a book with no author stays a copy of the one that it files with, whatever their spaces" {
  expect marks_for([
    "551 L4 | L'Eau | {each("L'Eau", "L' Eau")}",
    "551 ? | | {each("L'Eau", "L' Eau")}",
    "551 ? | {each("", "L'Eau")} | L'Eau",
  ]) == "L4 L4 L4"
}

test "a new book keeps the rest of its call number" (number: call_number.CallNumber) {
  volume = if number.volume == call_number.no_volume { "" } else { "v.{number.volume}" }
  coined = coin("{number.collection} {number.subject} ? {volume}| Muli? | Lions?")
  expect call_number.parse(coined.cut('|').0)
    == call_number.CallNumber { ..number, mark: Mark { initial: 'M', digits: "85" } }
  expect coined.cut('|').1 == " Muli? | Lions?\n"
}

// Both lists are in alphabetical order. The Cutter table puts Mazrui after Mbiti.
const authors: List<Text> = ["Lee", "Mazrui", "Mbiti", "Muli, Ann", "Muli, Zoe", "Ngugi"]
const titles: List<Text> = ["Ants", "The Camel", "Zebras"]
const old_marks: List<Text> = ["L44", "M", "M01", "M39", "M4", "M85", "M851", "M99", "N48"]

// A title is a position among every author's titles, and a mark is one in `old_marks`.
type TitleNumber = Int where 0 <= it < 18
type MarkNumber = Int where 0 <= it < 9

fn mark_on(line: Str) -> Mark { call_number.parse(line.cut('|').0).mark }

// The two spellings on a line are one subject.
const subjects: List<(Text, Text)> = [("599", "599.0"), ("J 599", "j 599"), ("J 599.6", "J 599.60")]
const nameless: List<Text> = ["", "| Абай | Ants", "| | 101 Ants"]

type Choice = Int where 0 <= it <= 2
type Kind = new(TitleNumber) | old(TitleNumber, MarkNumber) | nameless(Choice, MarkNumber)
data Row { subject: Choice, kind: Kind, volume: Choice, is_respelled: Bool, starts_box: Bool }

fn Row.title(self) -> Int? {
  match @kind {
    :new(title) | :old(title, _) => title
    :nameless(_, _) => none
  }
}

// Marks have no trailing zeros here, so their order as text is their order on the shelf.
fn Row.old_mark(self) -> Text? {
  match @kind {
    :new(_) => none
    :old(_, mark) | :nameless(_, mark) => old_marks[mark]
  }
}

fn Row.line(self, mark: Str) -> Text {
  subject = if @is_respelled { subjects[@subject].1 } else { subjects[@subject].0 }
  name = match @kind {
    :new(title) | :old(title, _) => "| {authors[title / 3]} | {titles[title % 3]}"
    :nameless(choice, _) => nameless[choice]
  }

  "{subject} {mark} {["", "v.2", "v.10"][@volume]}{if @is_respelled { name.upper_ascii() } else { name }}"
}

// Leaves out the old books that are misfiled, which mostly leave a new one no room.
fn tidied(rows: [Row]) -> List<Row> {
  var kept = List<Row>()
  for row in rows {
    if row.kind is :old(title, mark) {
      is_misfiled = kept.any(
        other => other.subject == row.subject
          and other.kind is :old(other_title, other_mark)
          and (title < other_title) != (mark < other_mark)
      )
      if is_misfiled or old_marks[mark][0] != authors[title / 3][0] { continue }
    }

    kept.push(row)
  }

  kept
}

// The titles and marks of the old books in a subject that have names, in order.
fn old_shelf(rows: [Row], subject: Int) -> List<(Int, Text)> {
  rows
    .filter(row => row.subject == subject)
    .filter_map(row => (try row.title(), try row.old_mark()))
    .sorted()
}

fn has_no_room(title: Int, shelf: [(Int, Text)]) -> Bool {
  if shelf.any(book => book.0 == title) { return false }

  // No old mark is this long, so if any mark fits, this one does.
  initial = authors[title / 3][..1]
  low = shelf.last_where(book => book.0 < title)?.1 else ""
  least = "{if low.starts_with(initial) { low[..] } else { initial }}0001"
  least < low or (shelf.first_where(book => book.0 > title) is some((_, high)) and high < least)
}

// Each new mark is right for its subject and nothing else changes, or else there's no room for one.
fn expect_right_marks(rows: [Row]) {
  var lines = List<Text>(), line_numbers = List<Int>()
  for row in rows {
    if row.starts_box { lines.extend(["", "[Box {lines.size}?]"]) }
    lines.push(row.line(row.old_mark() else "?"))
    line_numbers.push(lines.size)
  }

  var crowded_out = List<Int>()
  for at, row in rows {
    if row.kind is :new(title) and has_no_room(title, old_shelf(rows, row.subject)) {
      crowded_out.push(line_numbers[at])
    }
  }

  coined = coin(lines.join("\n")) catch refusal {
    expect crowded_out.has(refusal.line_number) and refusal.reason.starts_with("no mark")
    return
  }

  expect crowded_out.is_empty()
  coined_marks = line_numbers.map(line_number => "{mark_on(coined.lines()[line_number - 1])}")
  for at, row in rows {
    :new(title) = row.kind else continue
    mark = coined_marks[at]
    lines[line_numbers[at] - 1] = row.line(mark)

    shelf = old_shelf(rows, row.subject)
    if shelf.first_where(book => book.0 == title) is some((_, lowest)) {
      expect mark == lowest
      continue
    }

    var books = List<(Int, Text)>()
    for other_at, other in rows {
      if other.subject != row.subject { continue }
      expect (coined_marks[other_at] == mark) == (other.title() == title)
      if other.title() is some(other_title) { books.push((other_title, coined_marks[other_at])) }
    }

    expect mark[0] == authors[title / 3][0]
    if books.filter(book => book.0 < title).max() is some((_, low)) { expect low < mark }
    if books.filter(book => book.0 > title).min() is some((_, high)) { expect mark < high }
  }

  expect coined == lines.map(line => "{line}\n").join("")
}

fn in_one_subject(rows: [Row]) -> List<Row> { rows.map(row => Row { ..row, subject: 0 }) }

test "in any list, each new mark is right for its subject, and nothing else changes" (
  drawn: List<Row>,
  is_tidy: Bool,
) {
  for rows in [drawn, in_one_subject(drawn)] {
    expect_right_marks(if is_tidy { tidied(rows) } else { rows })
  }
}

test "there's room for any title among old ones whose marks rise and could have been coined" (
  drawn: List<Row>,
) {
  var rows = List<Row>(), last = (-1, -1)
  for row in in_one_subject(drawn).sorted_by(row => (row.title() else -1, row.old_mark() else "")) {
    if row.kind is :old(title, mark) {
      could_be_coined = old_marks[mark].size > 1 and old_marks[mark][0] == authors[title / 3][0]
      if not could_be_coined or title <= last.0 or mark <= last.1 { continue }
      last = (title, mark)
    }

    rows.push(row)
  }

  expect coin(rows.map(row => row.line(row.old_mark() else "?")).join("\n")) succeeds
  expect_right_marks(rows)
}

// The lowest mark that the title's author has to lend, unless the author has a mark in this
// subject.
fn offer_for(title: Int, subject: Int, rows: [Row]) -> Text? {
  own = rows.filter(row => row.kind is :old(other, _) and other / 3 == title / 3)
  if own.any(row => row.subject == subject) { return none }

  own
    .filter_map(row => row.old_mark())
    .filter(mark => mark.size > 1 and mark[0] == authors[title / 3][0])
    .min()
}

// The marks that a librarian would write in by hand, going through a subject's titles in order.
fn borrowed_by_hand(subject: Int, rows: [Row]) -> Map<Int, Text> {
  here = rows.filter(row => row.subject == subject)
  var shelf = old_shelf(rows, subject), borrowed = Map<Int, Text>()
  for title in 0..18 {
    if not here.any(row => row.kind is :new(other) and other == title) { continue }
    mark = offer_for(title, subject, rows) else continue
    if here.any(row => row.old_mark() == mark) or borrowed.values().has(mark) { continue }
    if shelf.filter(book => book.0 < title).max() is some((_, low)) and mark < low { continue }
    if shelf.filter(book => book.0 > title).min() is some((_, high)) and high < mark { continue }
    shelf.push((title, mark))
    borrowed[title] = mark
  }

  borrowed
}

// A list of one subject has nothing to borrow, so this also shows that the other books are coined
// by the usual rules.
test "any list is coined as its subjects would be alone, with the borrowed marks written in" (
  drawn: List<Row>,
  is_tidy: Bool,
) {
  rows = if is_tidy { tidied(drawn) } else { drawn }
  list = rows.map(row => row.line(row.old_mark() else "?")).join("\n")
  var expected: List<Text> = List.filled(rows.size, "")
  for subject in 0..3 {
    borrowed = borrowed_by_hand(subject, rows)
    var places = List<Int>(), lines = List<Text>()
    for at, row in rows {
      if row.subject != subject { continue }
      places.push(at)
      lines.push(row.line(row.old_mark() else borrowed.get(row.title() else -1) else "?"))
    }

    alone = coin(lines.join("\n")) catch _ {
      expect coin(list) fails Refusal { .. }
      return
    }

    for at, line in alone.lines() { expected[places[at]] = "{line}\n" }
  }

  expect coin(list) == expected.join("")
}

// Two of these are one title exactly when they have the same author and ending.
data Spaced { subject: Choice, author: Choice, ending: Choice, spaces: u8, mark: Choice? }

fn Spaced.line(self, parts: [TitlePart], spaces: u8) -> Text {
  mark = if @mark is some(choice) { "A{3 + choice}" } else { "?" }
  author = ["", "Abdi", "Ali"][@author]
  "59{@subject} {mark} | {author} | {samples.spaced(parts, spaces)}{"!".repeat(@ending)}"
}

fn Spaced.is_volume_of(self, other: Spaced) -> Bool {
  @subject == other.subject and @author == other.author and @ending == other.ending
}

// Where the book would file if it were the only one.
fn name_alone(line: Str) -> Name? {
  entry = packing_list.entries(line)[0]
  works.card_of(entry.author, entry.title).name()
}

test "any list is coined as if each title were always typed in its earliest spelling" (
  parts: List<TitlePart>,
  drawn: List<(Spaced, u8)>,
) {
  // Each book has a new volume, with other spaces.
  var books = List<Spaced>()
  for (book, spaces) in drawn { books.extend([book, Spaced { ..book, spaces, mark: none }]) }

  typed = books.map(book => book.line(parts, book.spaces))
  places = List.filled_by(books.size, at => (books[at], name_alone(typed[at])))
  retyped = books.map(book => {
    earliest = places
      .filter(place => place.0.is_volume_of(book))
      .filter_map(((other, name)) => (try name, other.spaces))
      .min()
    book.line(parts, earliest?.1 else book.spaces)
  })

  expect (marks_for(typed) catch refusal { refusal.reason })
    == (marks_for(retyped) catch refusal { refusal.reason })
}
