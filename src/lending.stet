// Finds the marks that new books could borrow from their authors' books in other subjects. Whether
// one fits among its new neighbors is decided later, as each subject is coined.
part of coining

// Returns the mark that each new book is offered, if any, by its line number.
fn offered_marks(entries: [Entry]) -> Map<Int, Mark> {
  var offers = Map<Int, Mark>()
  for key, books in entries.group_by(entry => filing.author_of(entry.author)) {
    author = key else continue
    lowest = books.filter_map(book => lendable_mark(book, author)).min() else continue
    has_marks = Set.of(books.filter(book => book.number.mark is not none).map(subject_of))
    for book in books {
      if not has_marks.has(subject_of(book)) { offers[book.line_number] = lowest }
    }
  }

  offers
}

// A mark is only lent if it could have been coined for this author.
fn lendable_mark(book: Entry, author: Author) -> Mark? {
  mark = try book.number.mark
  if author.surname.get(0) == mark.initial.lower_ascii() and mark.digits != "" {
    mark
  } else {
    none
  }
}
