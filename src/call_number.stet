// Call numbers, such as J 599.63 M42 v.2, and their order on the shelf.
import ./fraction { Fraction }

// Capital letters. The main collection has none, so it comes first.
pub type Collection = Text where it.bytes.all(c => c is 'A'..='Z')
pub type Class = Int where 0 <= it <= 999
pub type Initial = u8 where 'A' <= it <= 'Z'

// A book that has no volume comes before every volume of the same work.
pub const no_volume = -1
pub type Volume = Int where it >= no_volume

// Each of these is ordered by its fields, from first to last.
pub data Subject { class: Class, decimals: Fraction }
pub data Mark { initial: Initial, digits: Fraction }
pub data CallNumber { collection: Collection, subject: Subject, mark: Mark, volume: Volume }

Subject is Ordered
Mark is Ordered
CallNumber is Ordered

// The first part that differs decides the order. `places` is any length that all the digits fit in.
pub proof fn shelf_order(a: CallNumber, b: CallNumber, places: Size) {
  require a.subject.decimals.size <= places, b.subject.decimals.size <= places
  require a.mark.digits.size <= places, b.mark.digits.size <= places

  spec a_decimals = fraction.scaled(a.subject.decimals.bytes, places)
  spec b_decimals = fraction.scaled(b.subject.decimals.bytes, places)
  spec a_digits = fraction.scaled(a.mark.digits.bytes, places)
  spec b_digits = fraction.scaled(b.mark.digits.bytes, places)
  claim (a < b)
    == if a.collection != b.collection {
      a.collection < b.collection
    } else if a.subject.class != b.subject.class {
      a.subject.class < b.subject.class
    } else if a_decimals != b_decimals {
      a_decimals < b_decimals
    } else if a.mark.initial != b.mark.initial {
      a.mark.initial < b.mark.initial
    } else if a_digits != b_digits {
      a_digits < b_digits
    } else {
      a.volume < b.volume
    }

  // The subjects' decimals and the marks' digits are both fractions.
  fraction.ordered_by_value(a.subject.decimals, b.subject.decimals, places)
  fraction.ordered_by_value(a.mark.digits, b.mark.digits, places)
}

pub Subject is Shown {
  fn text(self) -> Text {
    if @decimals.is_empty() { @class.zero_pad(3) } else { "{@class.zero_pad(3)}.{@decimals}" }
  }
}

pub Mark is Shown {
  fn text(self) -> Text { "{Char(@initial)}{@digits}" }
}

pub CallNumber is Shown {
  fn text(self) -> Text { @parts().join(" ") }
}

pub fn CallNumber.parts(self) -> List<Text> {
  var parts = List<Text>()
  if not @collection.is_empty() { parts.push(@collection) }
  parts.push("{@subject}")
  parts.push("{@mark}")
  if @volume != no_volume { parts.push("v.{@volume}") }
  parts
}

pub table Mistake | message: Str {
  bad_collection  | "a collection is made of letters, as in J or REF"
  bad_subject     | "expected a subject number with three digits before any point, as in 020 or 599.63"
  bad_mark        | "expected an author mark of a letter and digits, as in M42"
  no_mark_yet     | "the book has no author mark yet, so run the coin command first"
  bad_volume      | "only a volume, as in v.2, may follow the author mark"
  huge_volume     | "the volume number is too large"
}

// A call number that may have a ? in place of its mark, as a new title's does.
pub data Draft { collection: Collection, subject: Subject, mark: Mark?, volume: Volume }

pub fn Draft.finish(take self) -> CallNumber {
  Draft { collection, subject, mark, volume } = take self
  CallNumber { collection, subject, mark: mark else fail Mistake.no_mark_yet, volume }
}

pub fn parse(text: Str) -> CallNumber { parse_draft(text).finish() }

pub fn parse_draft(text: Str) -> Draft {
  claim if succeeds and result.mark is none { text.has('?') }

  var words = Deque.of(text.words().list())
  has_collection = words.first() is some(first) and first[0].is_letter()
  collection = parse_collection(if has_collection { words.pop_front() else "" } else { "" })
  subject = parse_subject(words.pop_front() else "") else fail Mistake.bad_subject
  mark = parse_mark(words.pop_front() else "")
  volume = if words.pop_front() is some(word) { parse_volume(word) } else { no_volume }
  if not words.is_empty() { fail Mistake.bad_volume }

  Draft { collection, subject, mark, volume }
}

fn parse_collection(word: Str) -> Collection {
  Collection.of(word.upper_ascii()) else fail Mistake.bad_collection
}

fn parse_subject(word: Str) -> Subject? {
  (whole, decimals) = word.cut('.')
  if whole.size != 3 or decimals == "" { return none }
  Subject {
    class: try Class.of(try whole.parse_digits(10)),
    decimals: try fraction.parse(decimals else ""),
  }
}

fn parse_mark(word: Str) -> Mark? {
  if word == "?" { return none }

  first = word.get(0) else fail Mistake.bad_mark
  initial = Initial.of(first.upper_ascii()) else fail Mistake.bad_mark
  Mark { initial, digits: fraction.parse(word[1..]) else fail Mistake.bad_mark }
}

fn parse_volume(word: Str) -> Volume {
  digits = word.strip_prefix("v.") else word.strip_prefix("V.") else fail Mistake.bad_volume
  if digits.is_empty() or not digits.bytes.all(c => c.is_digit()) { fail Mistake.bad_volume }
  digits.to_int() else fail Mistake.huge_volume
}
