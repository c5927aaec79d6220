// Why new boxes never part copies, and are only refused if they'd have to.
part of sorting

// True if a box can end here without parting copies.
spec fn is_break(books: [Book], at: Int) -> Bool {
  0 <= at <= books.size and every left in 0..at {
    every right in at..books.size { books[left].number < books[right].number }
  }
}

proof fn sorting_keeps_counts(a: [Book], b: [Book], capacity: Int) {
  require is_permutation(a, b)
  claim (every book in a { copies(a, book.number) <= capacity })
    == every book in b { copies(b, book.number) <= capacity }
}

proof fn counts_from(books: [Book], start: Int, number: CallNumber) {
  require 0 <= start <= books.size
  claim copies(books[start..], number) <= copies(books, number)
}

proof fn few_copies(books: [Book], start: Int, end: Int) {
  require start <= end, is_break(books, start), is_break(books[start..], end - start)
  claim is_break(books, end)
  claim every at in start..end { copies(books, books[at].number) <= end - start } by {
    prove copies(books[..start], books[at].number) == 0
    prove copies(books[end..], books[at].number) == 0
  }
}

proof fn same_books(a: [BookBox], b: [BookBox]) {
  require a.size == b.size, every at, box in a { is_permutation(box.books, b[at].books) }
  claim is_permutation(all_books(a), all_books(b))

  if a.size > 0 { same_books(a[..a.size - 1], b[..b.size - 1]) }
}

proof fn stays_printable(sorted: [BookBox], listed: [BookBox]) {
  require is_permutation(all_books(sorted), all_books(listed))
  require every box in listed { is_printable(box) }
  require every box in sorted {
    if box.name is some(name) { not name.has('\n') }
  }

  claim every box in sorted { is_printable(box) }
}
