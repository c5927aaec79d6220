// Makes new labels for boxes, from the books that are in them. Each label ends just where the next
// begins, so there's a box for every call number, including those of books that haven't been bought
// yet.
import ./borders { Border, is_below, open_end, open_start }
import ./box_labels { BoxLabel, are_joined, are_joined_up_to, fits }
import ./call_number { CallNumber }
import ./packing_list { Book, BookBox, Refusal }

// Returns a label for each box. The books needn't be in order inside their boxes. An empty box is a
// spare, so that its neighbors' labels still meet.
pub fn labels(boxes: [BookBox]) -> List<BoxLabel> {
  claim succeeds == every left in 0..boxes.size {
    every right in 0..boxes.size {
      if are_neighbors(boxes, left, right) { comes_before(boxes[left], boxes[right]) }
    }
  }

  claim if succeeds {
    result.size == boxes.size and every at, label in result { is_label_for(label, boxes, at) }
  }

  claim if succeeds and not are_empty(boxes, 0, boxes.size) {
    are_joined(result)
      and every number: CallNumber { result.count(label => fits(number, label)) == 1 }
  }

  var labels = List<BoxLabel>(), start = open_start
  labels.reserve(boxes.size)
  for at, box in boxes {
    invariant labels.size == at and are_joined_up_to(labels, start.place)
    invariant every done, label in labels { is_label_for(label, boxes, done) }

    // `start` is where the next box that has books starts, or the top if the last has gone by.
    invariant if are_empty(boxes, 0, at) { start == open_start }
    invariant if are_empty(boxes, at, boxes.size) and not are_empty(boxes, 0, at) {
      start == open_end
    }

    invariant every next in at..boxes.size {
      if boxes[next].books.size > 0 and are_empty(boxes, at, next) {
        is_start_of(start, boxes, next)
          and every book in boxes[next].books { not is_below(book.number, start.place) }
      }
    }

    if box.books.is_empty() {
      labels.push(BoxLabel { name: box.title(), start, end: start })
    } else {
      end = end_of(boxes, at)
      labels.push(BoxLabel { name: box.title(), start: replace(edit start, end), end })
    }
  }

  proof if not are_empty(boxes, 0, boxes.size) {
    prove every number: CallNumber { labels.count(label => fits(number, label)) == 1 } by {
      box_labels.fits_exactly_one(labels, number)
    }
  }

  labels
}

// Returns where the label of a box that has books ends.
fn end_of(boxes: [BookBox], at: Size) -> Border {
  proved require at < boxes.size, boxes[at].books.size > 0
  claim succeeds == every right in 0..boxes.size {
    if are_neighbors(boxes, at, right) { comes_before(boxes[at], boxes[right]) }
  }

  claim if succeeds {
    is_end_of(result, boxes, at)
      and every book in boxes[at].books { is_below(book.number, result.place) }
  }

  for next in at + 1..boxes.size {
    invariant are_empty(boxes, at + 1, next)

    if not boxes[next].books.is_empty() { return divide(boxes[at], boxes[next]) }
  }

  open_end
}

pub spec fn are_empty(boxes: [BookBox], from: Int, to: Int) -> Bool {
  every at, box in boxes {
    if from <= at < to { box.books.size == 0 }
  }
}

// True if both boxes have books, and all those between them are empty.
pub spec fn are_neighbors(boxes: [BookBox], left: Int, right: Int) -> Bool {
  0 <= left < right < boxes.size
    and boxes[left].books.size > 0
    and boxes[right].books.size > 0
    and are_empty(boxes, left + 1, right)
}

pub spec fn comes_before(left: BookBox, right: BookBox) -> Bool {
  every a in left.books {
    every b in right.books { a.number < b.number }
  }
}

// The box's books fit the label, which has no limits but the shortest borders with its neighbors.
pub spec fn is_label_for(label: BoxLabel, boxes: [BookBox], at: Int) -> Bool {
  box = boxes.get(at) else return false
  label.name == box.title()
    and (label.start.place == label.end.place) == (box.books.size == 0)
    and (every book in box.books { fits(book.number, label) })
    and if box.books.size > 0 {
      is_start_of(label.start, boxes, at) and is_end_of(label.end, boxes, at)
    }
}

pub spec fn is_start_of(border: Border, boxes: [BookBox], at: Int) -> Bool {
  (if are_empty(boxes, 0, at) { border == open_start }) and every left in 0..at {
    if are_neighbors(boxes, left, at) { divides(border, boxes[left], boxes[at]) }
  }
}

pub spec fn is_end_of(border: Border, boxes: [BookBox], at: Int) -> Bool {
  (if are_empty(boxes, at + 1, boxes.size) { border == open_end })
    and every right in 0..boxes.size {
      if are_neighbors(boxes, at, right) { divides(border, boxes[at], boxes[right]) }
    }
}

// True if the border is the shortest between the last book of `left` and the first of `right`.
pub spec fn divides(border: Border, left: BookBox, right: BookBox) -> Bool {
  any last in left.books {
    any first in right.books {
      borders.is_shortest(border, last.number, first.number)
        and (every book in left.books { book.number <= last.number })
        and every book in right.books { first.number <= book.number }
    }
  }
}

fn divide(left: BookBox, right: BookBox) -> Border {
  require left.books.size > 0, right.books.size > 0
  claim succeeds == comes_before(left, right)
  claim if succeeds { divides(result, left, right) }

  last = left.books.max_by(book => book.number) else panic("an empty box has no neighbors")
  first = right.books.min_by(book => book.number) else panic("an empty box has no neighbors")
  if first.number <= last.number {
    fail Refusal {
      line_number: first.line_number,
      reason: "no label can tell {left.title()} from {right.title()}, since {first} doesn't come after {last}",
    }
  }

  borders.between(last.number, first.number)
}
