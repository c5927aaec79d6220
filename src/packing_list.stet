// A packing list has a line for each book, and may have a heading for each box:
//
//     [Box 1]
//     J 599.63 M42 v.2 | Mwangi, Grace | Camels of the North
import ./call_number { CallNumber, Draft }

// `text` is the book's whole line, which is printed again as it was written.
pub data Book { line_number: Int, text: Text, number: CallNumber }

// The line number tells copies apart.
pub Book is Shown {
  fn text(self) -> Text { "{@written_parts().join(" ")} (line {@line_number})" }
}

// The call number as the list spells it, which is how the book's spine does.
pub fn Book.written_parts(self) -> List<Str> { @text.cut('|').0.words().list() }

// The books that come before any heading are in a box with no name.
pub data BookBox { name: Text?, books: List<Book> }

pub fn BookBox.title(self) -> Text { @name else "Unnamed box" }

// Why a command can't do its job with this list, and the line to look at.
pub data Refusal { line_number: Int, reason: Text }

pub fn parse(text: Str) -> List<BookBox> {
  var boxes = List<BookBox>(), names = Set<Text>()
  for at, line in text.lines() {
    line_number = at + 1
    match parse_line(line, line_number) {
      :blank => {}
      :heading(name) => {
        if not names.add(name) {
          fail Refusal { line_number, reason: "{name} is listed twice" }
        }

        boxes.push(BookBox { name, books: [] })
      }
      :book => {
        number = call_number.parse(line.cut('|').0) catch mistake {
          fail Refusal { line_number, reason: mistake.message }
        }

        if boxes.is_empty() { boxes.push(BookBox { name: none, books: [] }) }
        boxes[boxes.size - 1].books.push(Book { line_number, text: line, number })
      }
    }
  }

  boxes
}

// A book's line, which may still need a mark. A missing author or title is empty.
pub data Entry { line_number: Int, number: Draft, author: Str, title: Str }

// Reads the books of all the boxes together.
pub fn entries(text: Str) -> List<Entry> {
  var entries = List<Entry>()
  for at, line in text.lines() {
    line_number = at + 1
    if parse_line(line, line_number) is not :book { continue }

    fields = line.split_n('|', 3)
    number = call_number.parse_draft(fields[0]) catch mistake {
      fail Refusal { line_number, reason: mistake.message }
    }

    entries.push(Entry {
      line_number,
      number,
      author: fields.get(1) else "",
      title: fields.get(2) else "",
    })
  }

  entries
}

type Line = blank | heading(Text) | book

fn parse_line(line: Str, line_number: Int) -> Line {
  // A stray carriage return would hide the books after it in this one's title.
  if line.split('\t').any(part => part.has_controls()) {
    fail Refusal { line_number, reason: "the line has a control character in it" }
  }

  if line.is_blank() { return :blank }
  if line.trim().strip_prefix("[") is some(rest) {
    if rest.strip_suffix("]") is some(name) and not name.is_blank() { return :heading(name.trim()) }
    fail Refusal { line_number, reason: "expected a box's name in brackets, as in [Box 1]" }
  }

  :book
}

pub fn format(boxes: [BookBox]) -> Text { boxes.map(format_box).join("\n") }

fn format_box(box: BookBox) -> Text {
  var text = if box.name is some(name) { "[{name}]\n" } else { "" }
  for book in box.books { text.add("{book.text}\n") }
  text
}
