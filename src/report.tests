import ./packing_list
import ./samples { ListedBook, Sample, mention, most_that_can_stay }

// Does what one line of the report says, as a packer would.
fn follow(edit box: List<ListedBook>, instruction: Str) {
  from = box.find_where(book => instruction.starts_with("  put {mention(book)} "))
  book = box.remove(from else panic("the book isn't in this box"))
  if instruction == "  put {mention(book)} first" {
    box.insert(0, book)
  } else {
    after =
      box.find_where(other => instruction == "  put {mention(book)} right after {mention(other)}")
    box.insert((after else panic("the place isn't in this box")) + 1, book)
  }
}

test "the printed moves put every box in order, and are the fewest" (
  loose: List<Sample>,
  boxes: List<List<Sample>>,
) {
  listing = samples.listing(loose, boxes)
  report = moves_for(packing_list.parse(listing.text))
  var lines = Deque.of(report.lines())
  for box in listing.boxes {
    title = box.name else "Unnamed box"
    fewest = box.books.size - most_that_can_stay(box.books)
    summary = if fewest == 0 { "in order" } else { "move {fewest} of {box.books.size} books" }
    expect lines.pop_front() == "{title}: {summary}"

    var books = copy box.books
    for _ in 0..fewest {
      follow(edit books, lines.pop_front() else panic("a move is missing"))
    }

    expect books.map(book => book.rank).is_sorted()
  }

  expect lines.is_empty()
}
