// Range labels for boxes. Each label ends just where the next begins, so there's a box for every
// call number, including those of books that haven't been bought yet.
import ./call_number { CallNumber, Mark, Subject, no_volume }
import ./fraction
import ./packing_list { Book, BookBox, Refusal }

// The first box has no `start`, and the last has no `end`.
pub data Label { start: CallNumber?, end: CallNumber? }

pub spec fn fits(number: CallNumber, label: Label) -> Bool {
  (if label.start is some(start) { start <= number } else { true })
    and if label.end is some(end) { number < end } else { true }
}

// Returns a label for each box. The books needn't be in order inside their boxes.
pub fn labels(boxes: [BookBox]) -> List<Label> {
  require every box in boxes { box.books.size > 0 }
  claim succeeds == every at in 1..boxes.size { comes_before(boxes[at - 1], boxes[at]) }
  claim if succeeds {
    result.size == boxes.size and every at, box in boxes {
      every book in box.books { fits(book.number, result[at]) }
    }
  }

  claim if succeeds and boxes.size > 0 {
    every number: CallNumber { result.count(label => fits(number, label)) == 1 }
  }

  // A label has no limits but the shortest boundaries between its box and the boxes beside it.
  claim if succeeds {
    every at, label in result {
      (if label.start is some(start) {
        at > 0 and is_shortest(start, boxes[at - 1], boxes[at])
      } else {
        at == 0
      }) and label.end == result.get(at + 1)?.start
    }
  }

  var labels = List<Label>(), start: CallNumber? = none
  for at, box in boxes {
    invariant labels.size == at and (start is none) == (at == 0 or at == boxes.size)
    invariant every before in 1..min(at + 1, boxes.size) {
      comes_before(boxes[before - 1], boxes[before])
    }

    invariant if start is some(least) {
      every book in boxes[at].books { least <= book.number }
    }

    invariant every number: CallNumber {
      labels.count(label => fits(number, label))
        == if at > 0 and fits(number, Label { start: none, end: start }) { 1 } else { 0 }
    }

    invariant if start is some(least) { is_shortest(least, boxes[at - 1], boxes[at]) }
    invariant every before, label in labels {
      (if label.start is some(least) {
        before > 0 and is_shortest(least, boxes[before - 1], boxes[before])
      } else {
        before == 0
      }) and label.end == if before + 1 < at { labels[before + 1].start } else { start }
    }

    end: CallNumber? = if boxes.get(at + 1) is some(next) { divide(box, next) } else { none }
    labels.push(Label { start, end })
    start = end
  }

  labels
}

pub spec fn comes_before(left: BookBox, right: BookBox) -> Bool {
  every a in left.books {
    every b in right.books { a.number < b.number }
  }
}

// True if `boundary` is a beginning of the first call number in `right`, and cutting it any shorter
// would no longer keep out every book in `left`.
pub spec fn is_shortest(boundary: CallNumber, left: BookBox, right: BookBox) -> Bool {
  (any first in right.books {
    begins_with(first.number, boundary)
      and every book in right.books { first.number <= book.number }
  })
    and every cut: CallNumber {
      if begins_with(boundary, cut) and cut != boundary {
        any book in left.books { cut <= book.number }
      }
    }
}

fn divide(left: BookBox, right: BookBox) -> CallNumber {
  require left.books.size > 0, right.books.size > 0
  claim succeeds == comes_before(left, right)
  claim if succeeds {
    (every book in left.books { book.number < result })
      and every book in right.books { result <= book.number }
  }

  claim if succeeds { is_shortest(result, left, right) }

  last = left.books.max_by(book => book.number) else panic("empty boxes get no label")
  first = right.books.min_by(book => book.number) else panic("empty boxes get no label")
  if first.number <= last.number {
    fail Refusal {
      line_number: first.line_number,
      reason: "no label can tell {left.title()} from {right.title()}, since {first} doesn't come after {last}",
    }
  }

  boundary(last.number, first.number)
}

// A boundary is a call number with its end left off. Each missing part has its least value, so the
// boundary comes before every call number that begins with it.
const least_subject = Subject { class: 0, decimals: "" }
const least_mark = Mark { initial: 'A', digits: "" }

pub const least_number = CallNumber {
  collection: "",
  subject: least_subject,
  mark: least_mark,
  volume: no_volume,
}

// Returns the shortest beginning of `first` that comes after `last`.
pub fn boundary(last: CallNumber, first: CallNumber) -> CallNumber {
  require last < first
  claim last < result <= first
  claim begins_with(first, result)
  claim every other: CallNumber {
    if begins_with(first, other) and last < other { begins_with(other, result) }
  }

  bare = CallNumber { ..first, mark: least_mark, volume: no_volume }
  if last.collection != first.collection {
    CallNumber { ..bare, subject: least_subject }
  } else if last.subject.class != first.subject.class {
    CallNumber { ..bare, subject: Subject { ..first.subject, decimals: "" } }
  } else if last.subject != first.subject {
    decimals = fraction.shortest_above(last.subject.decimals, first.subject.decimals)
    CallNumber { ..bare, subject: Subject { ..first.subject, decimals } }
  } else if last.mark.initial != first.mark.initial {
    CallNumber { ..bare, mark: Mark { ..first.mark, digits: "" } }
  } else if last.mark != first.mark {
    digits = fraction.shortest_above(last.mark.digits, first.mark.digits)
    CallNumber { ..bare, mark: Mark { ..first.mark, digits } }
  } else {
    first
  }
}

// True if `part` is `whole`, or is `whole` cut off after its collection, in its subject's decimals
// or in its mark.
pub spec fn begins_with(whole: CallNumber, part: CallNumber) -> Bool {
  if part.collection != whole.collection { return false }
  if part.volume != no_volume { return part == whole }
  if part.mark != least_mark {
    return part.subject == whole.subject
      and part.mark.initial == whole.mark.initial
      and whole.mark.digits.starts_with(part.mark.digits)
  }

  part.subject == least_subject
    or (part.subject.class == whole.subject.class
      and whole.subject.decimals.starts_with(part.subject.decimals))
}

pub Label is Shown {
  fn text(self) -> Text {
    wording(@start.map(start => boundary_text(start)), @end.map(end => boundary_text(end)))
  }
}

// What a label says, given the text of its boundaries.
pub fn wording(start: Text?, end: Text?) -> Text {
  match (start, end) {
    (none, none) => "all call numbers"
    (none, some(high)) => "before {high}"
    (some(low), some(high)) => "from {low}, before {high}"
    (some(low), none) => "from {low}"
  }
}

// Reads a boundary, and fills in what it leaves off.
pub fn parse_boundary(words: [Str]) -> CallNumber? {
  has_collection = (try words.first()).bytes.all(c => c.is_letter())
  left_off = match words.size - if has_collection { 1 } else { 0 } {
    0 => "{least_subject} {least_mark}"
    1 => "{least_mark}"
    else => ""
  }

  call_number.parse("{words.join(" ")} {left_off}") catch _ { return none }
}

pub fn boundary_text(boundary: CallNumber) -> Text {
  var parts = boundary.parts()
  if boundary.volume == no_volume and boundary.mark == least_mark {
    parts.pop()
    if boundary.subject == least_subject { parts.pop() }
  }

  parts.join(" ")
}

// A printed boundary is how the call number that it was cut from begins, and all that it leaves off
// the boundary is a least mark and a least subject.
pub proof fn prints_a_beginning(whole: CallNumber, part: CallNumber) {
  require begins_with(whole, part)
  claim whole.text().starts_with(boundary_text(part))
  claim part.text() == boundary_text(part)
    or part.text() == boundary_text(part) + " A"
    or part.text() == boundary_text(part) + " 000 A"
    or part.text() == "000 A"
}
