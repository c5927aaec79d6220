// Puts each book in the box whose label it fits.
import ./box_labels { BoxLabel }
import ./packing_list { Book, BookBox }

// Returns the list with every labeled box, and no piles.
pub fn sort_list(listed: [BookBox], labels: [BoxLabel]) -> Text {
  packing_list.format(fill(listed, labels))
}

// Each box is in shelf order, and copies keep the order that they had.
pub fn fill(listed: [BookBox], labels: [BoxLabel]) -> List<BookBox> {
  books = listed.flat_map(box => box.books).sorted_by(book => book.number)
  labels.map(label => BookBox {
    name: label.name,
    books: books[count_before(books, label.start.place)..count_before(books, label.end.place)],
  })
}

// Returns how many of these sorted books come before the place.
fn count_before(books: [Book], place: box_labels.Place) -> Size {
  books.partition_point(book => place.follows(book.number))
}
