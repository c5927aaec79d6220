import ./packing_list
import ./ranges
import ./samples { ListedBook, Sample }

type Class = Int where 100 <= it <= 109
type SmallCapacity = Int where 1 <= it <= 8

test "new boxes are as full as they can be, and can be labeled" (
  classes: List<Class>,
  capacity: SmallCapacity,
) {
  boxes = packing_list.parse(classes.map(class => "{class} A1\n").join(""))
  if classes.any(class => classes.count(other => other == class) > capacity) {
    expect fill_new_boxes(boxes, capacity) fails Refusal { .. }
    return
  }

  packed = fill_new_boxes(boxes, capacity)
  expect ranges.labels(packed).size == packed.size
  for at in 1..packed.size {
    next = packed[at].books[0].number
    expect packed[at - 1].books.size + packed[at].books.count(book => book.number == next)
      > capacity
  }
}

// Takes the books a rank at a time, so copies stay as they were listed without any sort.
fn by_rank(books: [ListedBook]) -> List<List<Text>> {
  List.filled_by(
    samples.ranks,
    rank => books.filter(book => book.rank == rank).map(book => book.text),
  )
}

fn printed(name: Text?, lines: [Text]) -> Text {
  (if name is some(heading) { "[{heading}]\n" } else { "" })
    + lines.map(line => "{line}\n").join("")
}

test "sort prints each book once, in its own box, with copies as they were listed" (
  loose: List<Sample>,
  boxes: List<List<Sample>>,
  is_from_windows: Bool,
) {
  listing = samples.listing(loose, boxes, if is_from_windows { "\r\n" } else { "\n" })
  expected = listing.boxes
    .map(box => printed(box.name, by_rank(box.books).flat_map(lines => lines)))
    .join("\n")
  expect sort_list(listing.text, none) == expected
  expect sort_list(expected, none) == expected
}

test "sort --per-box prints each book once, with copies together and as they were listed" (
  loose: List<Sample>,
  boxes: List<List<Sample>>,
  capacity: SmallCapacity,
) {
  listing = samples.listing(loose, boxes)
  var packed = List<List<Text>>()
  for lines in by_rank(listing.boxes.flat_map(box => box.books)) {
    if lines.size > capacity {
      expect sort_list(listing.text, capacity) fails Refusal { .. }
      return
    }

    if edit packed.last() is some(box) and box.size + lines.size <= capacity {
      box.extend(lines)
    } else if not lines.is_empty() {
      packed.push(lines)
    }
  }

  expect sort_list(listing.text, capacity)
    == List.filled_by(packed.size, at => printed("Box {at + 1}", packed[at])).join("\n")
}
