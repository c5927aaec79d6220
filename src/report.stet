// Words the commands' answers for the person who packs the boxes.
import ./moves
import ./packing_list { BookBox }
import ./ranges

pub fn moves_for(boxes: [BookBox]) -> Text { boxes.map(moves_for_box).join("") }

fn moves_for_box(box: BookBox) -> Text {
  plan = moves.plan(box.books.map(book => book.number))
  if plan.is_empty() { return "{box.title()}: in order\n" }

  var text = "{box.title()}: move {plan.size} of {box.books.size} books\n"
  for move in plan {
    place = if move.after is some(after) { "right after {box.books[after]}" } else { "first" }
    text.add("  put {box.books[move.book]} {place}\n")
  }

  text
}

// An empty box gets no range, so that its neighbors' labels still meet.
pub fn ranges_for(boxes: [BookBox]) -> Text {
  spec filled = boxes.filter(box => box.books.size > 0)
  claim succeeds == (ranges.labels(filled) succeeds)
  claim if succeeds { result == range_lines(boxes, ranges.labels(filled)) }

  labels = ranges.labels(boxes.filter(box => not box.books.is_empty()))
  var text = "", used = 0
  for at, box in boxes {
    invariant used == boxes[..at].count(box => box.books.size > 0)
    invariant text == range_lines(boxes[..at], labels)

    if box.books.is_empty() {
      text.add("{box.title()}: empty\n")
    } else {
      text.add("{box.title()}: {labels[used]}\n")
      used += 1
    }
  }

  text
}

// A line for each box, where the nth box that has books gets the nth label.
spec fn range_lines(boxes: [BookBox], labels: [ranges.Label]) -> [u8] {
  box = boxes.last() else return []
  earlier = boxes[..boxes.size - 1]
  label = labels.get(earlier.count(other => other.books.size > 0))
  range_lines(earlier, labels)
    + if box.books.size > 0 and label is some(own) {
      "{box.title()}: {own}\n"
    } else {
      "{box.title()}: empty\n"
    }
}
