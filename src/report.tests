import ./packer
import ./packing_list
import ./samples { Sample }

test "the printed moves put every box in order, and are the fewest" (
  loose: List<Sample>,
  boxes: List<List<Sample>>,
) {
  listing = samples.listing(loose, boxes)
  report = moves_for(packing_list.parse(listing.text))
  var lines = Deque.of(report.lines())
  for box in listing.boxes {
    books = packer.follow(edit lines, box.name else "Unnamed box", box.books)
    expect books.map(book => book.rank).is_sorted()
  }

  expect lines.is_empty()
}
