// Puts each book in the box whose label it fits.
import ./box_labels { BoxLabel }
import ./packing_list { Book, BookBox }
import ./typing

// A book, and where it's listed. `home` is the position of that box's label, or none for a pile.
// `source` is the name of the box or the pile.
pub data Listing { book: Book, home: Int?, source: Text }

// Returns all the books, in the list's order.
pub fn listings(listed: [BookBox], labels: [BoxLabel]) -> List<Listing> {
  var homes = Map<Text, Int>()
  for at, label in labels { homes[typing.normalize(label.name)] = at }

  listed.flat_map(box => {
    home = homes.get(typing.normalize(box.title()))
    source = if home is some(at) { labels[at].name } else { box.title() }
    box.books.map(book => Listing { book, home, source })
  })
}

// Returns the list with every labeled box, and no piles.
pub fn sort_list(listed: [BookBox], labels: [BoxLabel]) -> Text {
  packing_list.format(fill(listed, labels))
}

// Each box is in shelf order, and copies keep the order that they had.
pub fn fill(listed: [BookBox], labels: [BoxLabel]) -> List<BookBox> {
  books = listed.flat_map(box => box.books).sorted_by(book => book.number)
  labels.map(label => BookBox {
    name: label.name,
    books: books[count_before(books, label.start.place)..count_before(books, label.end.place)],
  })
}

// Returns how many of these sorted books come before the place.
fn count_before(books: [Book], place: box_labels.Place) -> Size {
  books.partition_point(book => place.follows(book.number))
}
