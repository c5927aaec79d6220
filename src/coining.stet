// Gives an author mark to each new title in a packing list, where a ? stands in for its mark. A
// title's neighbors are the books in its collection and subject, whichever boxes they're in.
import ./call_number { Mark }
import ./filing { Name }
import ./marks { Gap }
import ./packing_list { Entry, Refusal }

// A book that has its mark, and one that needs one.
data Shelved { name: Name, mark: Mark, line_number: Int }
data NewTitle { name: Name, line_number: Int }

Shelved is Ordered
NewTitle is Ordered

// Returns the list with a mark in place of each ?.
pub fn coin(list: Str) -> Text {
  subjects =
    packing_list.entries(list).group_by(entry => (entry.number.collection, entry.number.subject))
  var marks_by_line = Map<Int, Mark>()
  for _, entries in subjects {
    if entries.all(entry => entry.number.mark is not none) { continue }
    for (line_number, mark) in coin_in_subject(entries) { marks_by_line[line_number] = mark }
  }

  var text = ""
  for at, line in list.lines() { text.add("{filled_in(line, marks_by_line.get(at + 1))}\n") }
  text
}

fn filled_in(line: Str, mark: Mark?) -> Text {
  claim if not line.cut('|').0.has('?') { result == line }

  if mark is some(new) and line.cut('|').0.find('?') is some(at) {
    "{line[..at]}{new}{line[at + 1..]}"
  } else {
    line
  }
}

// Returns the line number and the mark of each entry that had none.
fn coin_in_subject(entries: [Entry]) -> List<(Int, Mark)> {
  shelf = entries.filter_map(shelved).sorted()
  new_titles = entries.filter(entry => entry.number.mark is none).map(new_title)

  // A book with no name is nobody's neighbor, but its mark is taken all the same.
  var taken = Set.of(entries.filter_map(entry => entry.number.mark))

  // Another volume or copy of a title shares its mark.
  var marks_by_name = Map<Name, Mark>()
  for book in reverse shelf { marks_by_name[book.name] = book.mark }
  var unmarked = new_titles.filter(title => not marks_by_name.has(title.name)).sorted()
  unmarked.dedup_by(title => title.name)

  for titles in unmarked.chunks_by(title => place_of(title, shelf)) {
    for at, mark in coin_in_gap(titles, shelf, taken) {
      marks_by_name[titles[at].name] = mark
      taken.add(mark)
    }
  }

  new_titles.map(title => (title.line_number, marks_by_name[title.name]))
}

fn shelved(entry: Entry) -> Shelved? {
  mark = try entry.number.mark
  name = try filing.name_of(entry.author, entry.title)
  Shelved { name, mark, line_number: entry.line_number }
}

fn new_title(entry: Entry) -> NewTitle {
  line_number = entry.line_number
  if entry.title.is_blank() {
    fail Refusal {
      line_number,
      reason: "a new book needs a title, as in 599.63 ? | Author | Title",
    }
  }

  name = filing.name_of(entry.author, entry.title) else fail Refusal {
    line_number,
    reason: "the author, or the title if there's no author, has to begin with a letter from A to Z",
  }

  NewTitle { name, line_number }
}

// The number of shelved books that come before this title.
fn place_of(title: NewTitle, shelf: [Shelved]) -> Size {
  shelf.partition_point(book => book.name < title.name)
}

// The titles are in alphabetical order, and all have the same place on the shelf.
fn coin_in_gap(titles: [NewTitle], shelf: [Shelved], taken: Set<Mark>) -> List<Mark> {
  place = place_of(titles[0], shelf)
  before = shelf.get(place - 1)
  after = shelf.get(place)
  gap = Gap { low: before?.mark, high: after?.mark }

  wanted = titles.map(title => title.name.suggested_mark())
  if wanted.find_where(mark => not gap.has_room(mark.initial)) is some(at) {
    var limits = List<Text>()
    if before is some(book) { limits.push("after {book.mark} (line {book.line_number})") }
    if after is some(book) { limits.push("before {book.mark} (line {book.line_number})") }
    fail Refusal {
      line_number: titles[at].line_number,
      reason: "no mark that begins with {Char(wanted[at].initial)} fits {limits.join(" and ")}",
    }
  }

  marks.coin(wanted, gap, taken)
}
