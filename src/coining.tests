import ./call_number

// The marks on each line, after coining.
fn marks_for(lines: [Str]) -> Text {
  entries = packing_list.entries(coin(lines.join("\n")))
  entries.map(entry => "{entry.number.mark else panic("a ? is left")}").join(" ")
}

test "a new title goes between its neighbors, wherever they're listed" {
  expect marks_for(["599 M43 | Mwangi | Zebras", "599 ? | Muli | Lions", "599 M42 | Mbiti | Ants"])
    == "M43 M425 M42"
}

test "only books in the same collection and subject are neighbors" {
  expect marks_for(["J 599 M85 | Muli | A", "599.6 M85 | Muli | B", "599.0 ? | Muli | C"])
    == "M85 M85 M85"
}

test "volumes and copies share a mark, and an author's other titles don't" {
  expect marks_for([
    "599 M4 v.1 | Muli | Lions",
    "599 ? v.2 | MULI | lions",
    "599 ? v.1 | Muli | Zebras",
    "599 ? v.2 | Muli | Zebras",
    "599 ? | Muli | Ants",
  ]) == "M4 M4 M85 M85 M35"
}

test "a book with no name keeps its mark to itself, and is nobody's neighbor" {
  expect marks_for(["599 M85", "599 A5 | Абай", "599 ? | Muli | Lions"]) == "M85 A5 M87"
}

test "a book with no author files under its title" {
  expect marks_for(["599 ? | | The Camel"]) == "C36"
}

test "a misfiled book only blocks the gap where the marks run backward" {
  shelf = "599 A3 | Adams\n599 Z5 | Baker\n599 C5 | Clark\n599 E9 | Evans\n"
  expect coin(shelf + "599 ? | Davis | Ants") == shelf + "599 D38 | Davis | Ants\n"
  expect coin(shelf + "599 ? | Brown | Ants") fails Refusal {
    line_number: 5,
    reason: "no mark that begins with B fits after Z5 (line 2) and before C5 (line 3)",
  }
}

test "a new book needs a title and a letter to file under" {
  expect coin(
    each("599 ?", "599 ? | Muli", "599 ? | Абай | Ants", "599 ? | | 101 Ants")
  ) fails Refusal { line_number: 1, .. }
}

test "a new book keeps the rest of its call number" (number: call_number.CallNumber) {
  volume = if number.volume == call_number.no_volume { "" } else { "v.{number.volume}" }
  coined = coin("{number.collection} {number.subject} ? {volume}| Muli? | Lions?")
  expect call_number.parse(coined.cut('|').0)
    == call_number.CallNumber { ..number, mark: Mark { initial: 'M', digits: "85" } }
  expect coined.cut('|').1 == " Muli? | Lions?\n"
}

// Both lists are in alphabetical order. The Cutter table puts Mazrui after Mbiti.
const authors: List<Text> = ["Lee", "Mazrui", "Mbiti", "Muli, Ann", "Muli, Zoe", "Ngugi"]
const titles: List<Text> = ["Ants", "The Camel", "Zebras"]
const old_marks: List<Text> = ["L44", "M", "M01", "M39", "M4", "M85", "M851", "M99", "N48"]

// A title is a position among every author's titles, and a mark is one in `old_marks`.
type TitleNumber = Int where 0 <= it < 18
type MarkNumber = Int where 0 <= it < 9

fn line_for(title: TitleNumber, mark: Str) -> Text {
  "599 {mark} | {authors[title / 3]} | {titles[title % 3]}\n"
}

fn mark_on(line: Str) -> Mark { call_number.parse(line.cut('|').0).mark }

test "on any shelf, a new mark is unused and strictly between its neighbors" (
  shelf: List<(TitleNumber, MarkNumber)>,
  new: List<TitleNumber>,
  is_tidy: Bool,
) {
  // A tidy shelf has each title once, with marks that rise and have the right letters.
  var books = List<(Int, Text)>()
  for (title, mark) in shelf.sorted() {
    text = old_marks[mark]
    rises = books.all(book => book.0 < title and book.1 < text)
    if not is_tidy or (rises and text.size > 1 and text[0] == authors[title / 3][0]) {
      books.push((title, text))
    }
  }

  before = books.map(((title, mark)) => line_for(title, mark)).join("")
  after = coin(before + new.map(title => line_for(title, "?")).join("")) catch refusal {
    expect not is_tidy and refusal.reason.starts_with("no mark")
    return
  }

  expect after.starts_with(before)
  numbers = books.map(book => book.0) + new.map(title => Int(title))
  all = List.filled_by(numbers.size, at => (numbers[at], mark_on(after.lines()[at])))
  for (title, mark) in all[books.size..] {
    if books.any(book => book.0 == title) {
      expect all[..books.size].has((title, mark))
      continue
    }

    expect all.all(other => (other.0 == title) == (other.1 == mark))
    if all.filter(other => other.0 < title).max() is some((_, low)) { expect low < mark }
    if all.filter(other => other.0 > title).min() is some((_, high)) { expect mark < high }
  }
}
