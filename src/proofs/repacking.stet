// How labels and cuts in the sorted books stand for each other.
part of repacking

spec fn is_sorted(books: [Book]) -> Bool { books.sorted((a, b) => a.number < b.number) }

spec fn below(books: [Book], place: Place) -> Int {
  books.count(book => is_below(book.number, place))
}

// True if just the first `cut` books are below the place.
spec fn divides(books: [Book], place: Place, cut: Int) -> Bool {
  0 <= cut <= books.size and every at, book in books { is_below(book.number, place) == (at < cut) }
}

// Where a box starts among the books. The box after the last starts at their end.
spec fn cut_at(books: [Book], labels: [BoxLabel], box: Int) -> Int {
  if labels.get(box) is some(label) { below(books, label.start.place) } else { books.size }
}

proof fn counts_those_below(books: [Book], place: Place) {
  require is_sorted(books)
  claim divides(books, place, below(books, place))

  if books.size > 0 { counts_those_below(books[..books.size - 1], place) }
}

proof fn holds_between(books: [Book], label: BoxLabel) {
  require is_sorted(books)
  claim held(books, label)
    == max(below(books, label.end.place) - below(books, label.start.place), 0)
  claim if not label.end.place.is_before(label.start.place) {
    below(books, label.start.place) <= below(books, label.end.place)
  }

  counts_those_below(books, label.start.place)
  counts_those_below(books, label.end.place)
  if books.size > 0 { holds_between(books[..books.size - 1], label) }
}

proof fn holds_the_same(a: [Book], b: [Book], label: BoxLabel) {
  require is_permutation(a, b)
  claim held(a, label) == held(b, label)
}
