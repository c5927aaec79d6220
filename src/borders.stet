// A border is where one box's range ends and the next begins, as J 599.6 is in "before J 599.6".
// It's a call number that may have its end left off.
import ./call_number { CallNumber, Mark, Subject, no_volume }
import ./fraction

// A place among all the call numbers: before them all, just before one, or after them all.
pub type Place = bottom | at(CallNumber) | top

pub fn Place.is_before(self, other: Place) -> Bool {
  match (self, other) {
    (:top, _) | (_, :bottom) => false
    (:at(low), :at(high)) => low < high
    else => true
  }
}

pub spec fn is_below(number: CallNumber, place: Place) -> Bool {
  place is :top or (place is :at(border) and number < border)
}

pub fn Place.follows(self, number: CallNumber) -> Bool {
  match self {
    :bottom => false
    :at(border) => number < border
    :top => true
  }
}

// `written` is how the label spells the border, or none if it leaves that end of its range open.
pub data Border { place: Place, written: Text? }

pub const open_start = Border { place: :bottom, written: none }
pub const open_end = Border { place: :top, written: none }

// Each part that a border leaves off has its least value, so the border comes before every call
// number that begins with it.
const least_subject = Subject { class: 0, decimals: "" }
const least_mark = Mark { initial: 'A', digits: "" }

pub const least_number = CallNumber {
  collection: "",
  subject: least_subject,
  mark: least_mark,
  volume: no_volume,
}

// Returns the border to print between two books.
pub fn between(last: CallNumber, first: CallNumber) -> Border {
  require last < first
  claim is_shortest(result, last, first)

  number = shortest_beginning(last, first)
  Border { place: :at(number), written: text_of(number) }
}

// True if the border is the shortest beginning of `first` that comes after `last`, and is written
// as that.
pub spec fn is_shortest(border: Border, last: CallNumber, first: CallNumber) -> Bool {
  :at(number) = border.place else return false
  last < number <= first
    and begins_with(first, number)
    and border.written == text_of(number)
    and every other: CallNumber {
      if begins_with(first, other) and last < other { begins_with(other, number) }
    }
}

// Cut any shorter, such a border would no longer keep `last` out.
pub proof fn cannot_be_cut(border: Border, last: CallNumber, first: CallNumber, cut: CallNumber) {
  require is_shortest(border, last, first)
  claim if border.place is :at(number) and begins_with(number, cut) and cut != number {
    cut <= last
  }
}

// True if `part` is `whole`, or is `whole` cut off after its collection, in its subject's decimals
// or in its mark.
pub spec fn begins_with(whole: CallNumber, part: CallNumber) -> Bool {
  if part.collection != whole.collection { return false }
  if part.volume != no_volume { return part == whole }
  if part.mark != least_mark {
    return part.subject == whole.subject
      and part.mark.initial == whole.mark.initial
      and whole.mark.digits.starts_with(part.mark.digits)
  }

  part.subject == least_subject
    or (part.subject.class == whole.subject.class
      and whole.subject.decimals.starts_with(part.subject.decimals))
}

fn shortest_beginning(last: CallNumber, first: CallNumber) -> CallNumber {
  bare = CallNumber { ..first, mark: least_mark, volume: no_volume }
  if last.collection != first.collection {
    CallNumber { ..bare, subject: least_subject }
  } else if last.subject.class != first.subject.class {
    CallNumber { ..bare, subject: Subject { ..first.subject, decimals: "" } }
  } else if last.subject != first.subject {
    decimals = fraction.shortest_above(last.subject.decimals, first.subject.decimals)
    CallNumber { ..bare, subject: Subject { ..first.subject, decimals } }
  } else if last.mark.initial != first.mark.initial {
    CallNumber { ..bare, mark: Mark { ..first.mark, digits: "" } }
  } else if last.mark != first.mark {
    digits = fraction.shortest_above(last.mark.digits, first.mark.digits)
    CallNumber { ..bare, mark: Mark { ..first.mark, digits } }
  } else {
    first
  }
}

// Reads a border, and fills in what it leaves off.
pub fn parse(words: [Str]) -> Border? {
  has_collection = (try words.first()).bytes.all(c => c.is_letter())
  left_off = match words.size - if has_collection { 1 } else { 0 } {
    0 => "{least_subject} {least_mark}"
    1 => "{least_mark}"
    else => ""
  }

  written = words.join(" ")
  number = call_number.parse("{written} {left_off}") catch _ { return none }
  Border { place: :at(number), written }
}

fn text_of(number: CallNumber) -> Text {
  var parts = number.parts()
  if number.volume == no_volume and number.mark == least_mark {
    parts.pop()
    if number.subject == least_subject { parts.pop() }
  }

  parts.join(" ")
}

// A printed border is how the call number that it was cut from begins, and all that it leaves off
// is a least mark and a least subject.
pub proof fn prints_a_beginning(whole: CallNumber, part: CallNumber) {
  require begins_with(whole, part)
  claim whole.text().starts_with(text_of(part))
  claim part.text() == text_of(part)
    or part.text() == text_of(part) + " A"
    or part.text() == text_of(part) + " 000 A"
    or part.text() == "000 A"
}
