// Words the commands' answers for the person who packs the boxes.
import ./moves
import ./packing_list { BookBox }
import ./ranges

pub fn moves_for(boxes: [BookBox]) -> Text { boxes.map(moves_for_box).join("") }

fn moves_for_box(box: BookBox) -> Text {
  plan = moves.plan(box.books.map(book => book.number))
  if plan.is_empty() { return "{box.title()}: in order\n" }

  var text = "{box.title()}: move {plan.size} of {box.books.size} books\n"
  for move in plan {
    place = if move.after is some(after) { "right after {box.books[after]}" } else { "first" }
    text.add("  put {box.books[move.book]} {place}\n")
  }

  text
}

// An empty box gets no range, so that its neighbors' labels still meet.
pub fn ranges_for(boxes: [BookBox]) -> Text {
  var labels = Deque.of(ranges.labels(boxes.filter(box => not box.books.is_empty()))), text = ""
  for box in boxes {
    if box.books.is_empty() {
      text.add("{box.title()}: empty\n")
    } else {
      label = labels.pop_front() else panic("each box with books has a label")
      text.add("{box.title()}: {label}\n")
    }
  }

  text
}
