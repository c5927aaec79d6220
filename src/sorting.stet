// Puts books in shelf order.
import ./packing_list { Book, BookBox }

// Each book stays in its box, and copies of a call number keep the order that they had.
pub fn sort_each(boxes: [BookBox]) -> List<BookBox> {
  claim result.size == boxes.size
  claim every at, box in result {
    box.name == boxes[at].name and is_permutation(box.books, boxes[at].books)
  }

  claim every box in result { is_in_shelf_order(box.books) }

  boxes.map(box => BookBox { name: box.name, books: box.books.sorted_by(book => book.number) })
}

pub spec fn is_in_shelf_order(books: [Book]) -> Bool {
  every at in 1..books.size { books[at - 1].number <= books[at].number }
}
