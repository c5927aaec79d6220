// Generated packing lists, call numbers and names. The tests judge a list's order by its books'
// ranks, so they don't rely on the program to read or compare those call numbers.
import ./call_number { CallNumber }

// These are in shelf order, and the two spellings on a line are copies.
const spellings: List<(Text, Text)> = [
  ("910 B3", "910.0 b30"),
  ("J 599.05 M5", " J\t599.050 M5"),
  ("J 599.6 M419", "j 599.6 m419"),
  ("J 599.6 M42", "J 599.60 M420"),
  ("J 599.6 M42 v.2", "J 599.6 M42 V.02"),
  ("J 599.6 M42 v.10", "J  599.6  M42  v.10 "),
]

pub const ranks = 6
pub type Rank = Int where 0 <= it < ranks
pub data Sample { rank: Rank, is_respelled: Bool, has_title: Bool, follows_blank: Bool }

pub data ListedBook { rank: Int, line_number: Int, text: Text }
pub data ListedBox { name: Text?, books: List<ListedBook> }
pub data Listing { text: Text, boxes: List<ListedBox> }

// The `loose` books come before the first heading.
pub fn listing(loose: [Sample], boxes: [List<Sample>], line_end: Str = "\n") -> Listing {
  var lines = List<Text>(), listed = List<ListedBox>()
  if not loose.is_empty() {
    listed.push(ListedBox { name: none, books: add_books(edit lines, loose) })
  }

  for at, samples in boxes {
    // The names run backward, so that a command which sorted them would be noticed.
    name = "Crate {boxes.size - at}"
    lines.push("[{name}]")
    listed.push(ListedBox { name, books: add_books(edit lines, samples) })
  }

  Listing { text: lines.join(line_end), boxes: listed }
}

// A book with no title may have the very same line as another.
fn add_books(edit lines: List<Text>, samples: [Sample]) -> List<ListedBook> {
  var books = List<ListedBook>()
  for sample in samples {
    if sample.follows_blank { lines.push(" ") }
    (plain, respelled) = spellings[sample.rank]
    number = if sample.is_respelled { respelled } else { plain }
    text = if sample.has_title {
      "{number}| Ngũgĩ | [Why?] | {lines.size * 7 % 10} "
    } else {
      number
    }

    lines.push(text)
    books.push(ListedBook { rank: sample.rank, line_number: lines.size, text })
  }

  books
}

// How a report names the book.
pub fn mention(book: ListedBook) -> Text {
  "{book.text.cut('|').0.words().list().join(" ")} (line {book.line_number})"
}

// Few choices for each part, so that neighbors often share their first parts.
pub type Choice = Int where 0 <= it <= 2
pub data Parts { collection: Choice, class: Choice, decimals: Choice, mark: Choice, volume: Choice }

pub fn Parts.number(self) -> CallNumber {
  collection = ["", "J", "JF"][@collection]
  subject = ["000", "599", "600"][@class] + ["", ".05", ".051"][@decimals]
  call_number.parse(
    "{collection} {subject} {["A", "M4", "M405"][@mark]} {["", "v.2", "v.10"][@volume]}"
  )
}

// A reader can't tell the two spellings on a line apart.
const lookalikes: List<(Text, Text)> = [
  ("m", "m"),
  ("the ", "the\u{a0}"),
  ("ũ", "u\u{303}"),
  ("й", "и\u{306}"),
  ("한", "\u{1112}\u{1161}\u{11ab}"),
  ("ı", "ı"),
  ("ß", "ß"),
  ("'", "’"),
  (", ", ",  "),
  (":", ":"),
]

const invisibles: List<Text> = [
  "",
  "\u{ad}",
  "\u{200b}",
  "\u{200d}",
  "\u{200e}",
  "\u{202c}",
  "\u{2060}",
  "\u{fe0f}",
  "\u{feff}",
]

pub type Lookalike = Int where 0 <= it < 10
pub type Invisible = Int where 0 <= it < 9
pub data Piece { lookalike: Lookalike, before: Invisible, after: Invisible }

// Returns the same text twice, typed in different ways.
pub fn typed_twice(pieces: [Piece]) -> (Text, Text) {
  var plain = "", odd = ""
  for piece in pieces {
    (usual, unusual) = lookalikes[piece.lookalike]
    plain.add(usual)
    odd.add("{invisibles[piece.before]}{unusual}{invisibles[piece.after]}")
  }

  (plain, odd)
}

// The spellings on a line are one part of a title.
const title_parts: List<List<Text>> = [
  ["a", "A"],
  ["the", "The"],
  ["z", "Z"],
  ["1"],
  ["'", "’"],
  ["\"", "“", "”", "„", "«", "»"],
  ["-", "--", "\u{2212}", "\u{2010}", "\u{2011}", "\u{2012}", "\u{2013}", "\u{2014}", "\u{2015}"],
  ["...", "…"],
  [":"],
]

pub type PartKind = Int where 0 <= it < 9
pub data TitlePart { kind: PartKind, spelling: u8 }

pub fn TitlePart.plain(self) -> Text { title_parts[@kind][0] }

pub fn TitlePart.typed(self) -> Text {
  title_parts[@kind][Int(@spelling) % title_parts[@kind].size]
}

fn TitlePart.is_word(self) -> Bool { @kind < 4 }

// There's always a space between two words, and the bits of `spaces` put others beside the signs.
pub fn spaced(parts: [TitlePart], spaces: u8) -> Text {
  var title = ""
  for at, part in parts {
    is_between_words = at > 0 and parts[at - 1].is_word() and part.is_word()
    if is_between_words or ((spaces >> (at % 8)) & 1) == 1 { title.push(' ') }
    title.add(part.typed())
  }

  title
}
