// A packing list has a line for each book, and may have a heading for each box:
//
//     [Box 1]
//     J 599.63 M42 v.2 | Mwangi, Grace | Camels of the North
part proofs/packing_list

import ./box_names
import ./call_number { CallNumber, Draft }
import ./typing

// `text` is the book's whole line, which is printed again as it was written.
pub data Book { line_number: Int, text: Text, number: CallNumber }

// The line number tells copies apart.
pub Book is Shown {
  fn text(self) -> Text { "{@written_parts().join(" ")} (line {@line_number})" }
}

// The call number as the list spells it, which is how the book's spine does.
pub fn Book.written_parts(self) -> List<Str> { @text.cut('|').0.words().list() }

// The books that come before any heading are in a box with no name.
pub data BookBox { name: Text?, books: List<Book> }

pub fn BookBox.title(self) -> Text { @name else "Unnamed box" }

// Why a command can't do its job with this list, and the line to look at.
pub data Refusal { line_number: Int, reason: Text }

pub spec fn all_books(boxes: [BookBox]) -> [Book] { boxes.flat_map(box => box.books) }

// Every line is a book's unless it's blank or a heading.
pub spec fn is_book_line(line: [u8]) -> Bool {
  (any char in utf8_chars(line) { not is_blank_char(char) }) and not line.trim().starts_with("[")
}

// True of a bracket, a call number and a |, which is a book's line and no box's heading.
spec fn is_book_in_brackets(line: Str) -> Bool {
  line.trim().strip_prefix("[") is some(rest) and begins_like_book(rest)
}

spec fn begins_like_book(text: Str) -> Bool {
  opaque
  (number, some(_)) = text.cut('|') else return false
  call_number.parse_draft(typing.normalize(number)) succeeds
}

// True if each book and each name would be printed as one line, and be taken for what it is.
pub spec fn is_printable(box: BookBox) -> Bool {
  (if box.name is some(name) { not name.has('\n') })
    and every book in box.books { is_book_line(book.text) and not book.text.has('\n') }
}

pub fn parse(text: Str) -> List<BookBox> {
  claim if succeeds {
    all_books(result).map(book => book.text) == text.lines().filter(line => is_book_line(line))
  }

  // No book passes for a heading.
  claim if succeeds {
    every line in text.lines() { not is_book_in_brackets(line) }
  }

  claim if succeeds {
    every box in result {
      is_printable(box) and every book in box.books { is_read_from(book, text.lines()) }
    }
  }

  lines = text.lines()
  var boxes = List<BookBox>()
  read_lines(lines, (at, content) => {
    invariant every done in lines[..at] { not is_book_in_brackets(done) }
    invariant all_books(boxes).map(book => book.text)
      == lines[..at].filter(done => is_book_line(done))
    invariant every box in boxes {
      is_printable(box) and every book in box.books { is_read_from(book, lines) }
    }

    line_number = at + 1
    match take content {
      :blank => {}
      :heading(name) => boxes.push(BookBox { name, books: [] })
      :book(draft) => {
        number = draft.finish() catch mistake {
          fail Refusal { line_number, reason: mistake.message }
        }

        if boxes.is_empty() { boxes.push(BookBox { name: none, books: [] }) }
        boxes[boxes.size - 1].books.push(Book { line_number, text: lines[at], number })
      }
    }
  })

  boxes
}

// True if the book has the line that it names, and the call number that's written there.
pub spec fn is_read_from(book: Book, lines: [Str]) -> Bool {
  lines.get(book.line_number - 1) == book.text
    and call_number.parse(book.text.cut('|').0) returns number
    and number == book.number
}

// A book's line, which may still need a mark. A missing author or title is empty.
pub data Entry { line_number: Int, number: Draft, author: Str, title: Str }

// Reads the books of all the boxes together.
pub fn entries(text: Str) -> List<Entry> {
  claim if succeeds { are_entries_for(result, text.lines(), text.lines().size) }

  lines = text.lines()
  var entries = List<Entry>()
  read_lines(lines, (at, content) => {
    :book(number) = take content else return
    (author, title) = (lines[at].cut('|').1 else "").cut('|')
    entries.push(Entry { line_number: at + 1, number, author, title: title else "" })
  })

  entries
}

// True if there's one entry for each book among the first `count` lines, and it has what the line
// says.
pub spec fn are_entries_for(entries: [Entry], lines: [Str], count: Int) -> Bool {
  count <= lines.size
    and entries.all_distinct(entry => entry.line_number)
    and (every entry in entries {
      1 <= entry.line_number <= count and is_entry_for(entry, lines[entry.line_number - 1])
    })
    and every at in 0..count {
      if is_book_line(lines[at]) {
        any entry in entries { entry.line_number == at + 1 }
      }
    }
}

pub spec fn is_entry_for(entry: Entry, line: Str) -> Bool {
  (author, title) = (line.cut('|').1 else "").cut('|')
  is_book_line(line)
    and draft_on(line) == entry.number
    and entry.author == author
    and entry.title == (title else "")
}

// The call number at the start of a line, or none if it can't be read.
pub spec fn draft_on(line: Str) -> Draft? {
  if call_number.parse_draft(line.cut('|').0) returns number { number } else { none }
}

type Content = blank | heading(Text) | book(Draft)

// Passes on each line's position and what it holds, as far as the first that can't be read.
fn read_lines<E>(lines: [Str], visit: fn(Int, take Content) fails E) {
  var names = Set<Text>()
  for at, line in lines { visit(at, parse_line(line, at + 1, edit names)) }
}

// `names` has the names of the boxes so far.
fn parse_line(line: Str, line_number: Int, edit names: Set<Text>) -> Content {
  claim if succeeds { (result is :book(_)) == is_book_line(line) }
  claim if succeeds and result is :book(number) { draft_on(line) == number }
  claim if succeeds { not is_book_in_brackets(line) }
  claim if succeeds and result is :heading(name) and not line.has('\n') { not name.has('\n') }

  check_characters(line, line_number)
  if line.is_blank() { return :blank }
  if line.trim().strip_prefix("[") is some(rest) {
    return :heading(parse_heading(rest, line_number, edit names))
  }

  number = call_number.parse_draft(line.cut('|').0) catch mistake {
    fail Refusal { line_number, reason: mistake.message }
  }

  :book(number)
}

// `rest` is what follows the opening bracket.
fn parse_heading(rest: Str, line_number: Int, edit names: Set<Text>) -> Text {
  claim if succeeds { not begins_like_book(rest) }

  inside = rest.strip_suffix("]")

  // The closing bracket makes no difference to what comes before the first |.
  prove if inside is some(name) and rest.has('|') {
    name.has('|') and name.cut('|').0 == rest.cut('|').0
  }

  if box_names.mistake_in(inside else rest, :heading) is some(mistake) {
    fail Refusal { line_number, reason: mistake.message }
  }

  name = inside?.trim()
    else fail Refusal { line_number, reason: box_names.Mistake.bad_heading.message }
  if not names.add(box_names.key(name)) {
    fail Refusal { line_number, reason: "{name} is listed twice" }
  }

  name
}

pub fn check_characters(line: Str, line_number: Int) {
  // A stray carriage return would hide the books after it in this one's title.
  if line.split('\t').any(part => part.has_controls()) {
    fail Refusal { line_number, reason: "the line has a control character in it" }
  }

  // So would these, which some editors write for a soft return.
  if not line.is_ascii() and (line.contains("\u{2028}") or line.contains("\u{2029}")) {
    fail Refusal { line_number, reason: "the line has a line or paragraph separator in it" }
  }
}

pub fn format(boxes: [BookBox]) -> Text {
  claim if every box in boxes { is_printable(box) } {
    book_lines(result) == all_books(boxes).map(book => book.text)
  }

  texts = boxes.map(format_box)
  proof if every box in boxes { is_printable(box) } { joins_boxes(texts, boxes) }
  texts.join("\n")
}

fn format_box(box: BookBox) -> Text {
  claim if is_printable(box) { book_lines(result) == box.books.map(book => book.text) }

  var text = if box.name is some(name) { "[{name}]\n" } else { "" }
  for at, book in box.books {
    invariant if is_printable(box) { book_lines(text) == box.books[..at].map(done => done.text) }

    proof adds_line(text, book.text)
    text.add("{book.text}\n")
  }

  text
}

pub spec fn book_lines(output: [u8]) -> [[u8]] {
  output.parts('\n').filter(line => is_book_line(line))
}
