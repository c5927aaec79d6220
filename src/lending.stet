// Gives an author the same mark in every subject. A new book is offered the mark from its author's
// other books, and borrows it if it fits among its own neighbors.
part of coining

// Returns the mark that each new book is offered, if any, by its line number.
fn offered_marks(entries: [Entry]) -> Map<Int, Mark> {
  var offers = Map<Int, Mark>()
  if entries.all(entry => entry.number.mark is none) { return offers }
  if entries.all(entry => entry.number.mark is not none) { return offers }

  for key, books in books_by_author(entries) {
    author = key else continue
    lowest = books.filter_map(book => lendable_mark(book, author)).min() else continue
    has_marks = Set.of(books.filter(book => book.number.mark is not none).map(subject_of))
    for book in books {
      if not has_marks.has(subject_of(book)) { offers[book.line_number] = lowest }
    }
  }

  offers
}

// Returns all the books of each author who has a new one.
fn books_by_author(entries: [Entry]) -> Map<Author?, List<Entry>> {
  // Filing is slow, so each spelling is only filed once.
  spellings = Set.of(entries.map(entry => entry.author)).keys()
  authors = Map.of(spellings, spelling => (spelling, filing.author_of(spelling)))

  new_books = entries.filter(entry => entry.number.mark is none)
  wanted = Set.of(new_books.map(entry => authors[entry.author]))
  entries
    .filter(entry => wanted.has(authors[entry.author]))
    .group_by(entry => authors[entry.author])
}

// A mark is only lent if it could have been coined for this author.
fn lendable_mark(book: Entry, author: Author) -> Mark? {
  mark = try book.number.mark
  if author.surname.get(0) == mark.initial.lower_ascii() and mark.digits != "" {
    mark
  } else {
    none
  }
}

// A title's volumes and copies borrow as one.
fn offers_by_name(titles: [NewTitle], offers: Map<Int, Mark>) -> Map<Name, Mark> {
  var by_name = Map<Name, Mark>()
  for title in titles {
    if offers.get(title.line_number) is some(mark) { by_name[title.name] = mark }
  }

  by_name
}

// Returns the mark that each title borrows, if any, and adds those to `taken`. The titles are in
// alphabetical order, so of two whose offers clash, the first borrows.
fn borrow(
  titles: [NewTitle],
  offers: Map<Name, Mark>,
  shelf: [Shelved],
  edit taken: Set<Mark>,
) -> List<Mark?> {
  var borrowed = List<Mark?>(), last_in_gap = Map<Int, Mark>()
  for title in titles {
    var loan: Mark? = none
    if offers.get(title.name) is some(mark) {
      place = shelf.partition_point(book => book.name < title.name)
      low = last_in_gap.get(place) else shelf.get(place - 1)?.mark
      gap = Gap { low, high: shelf.get(place)?.mark }
      if gap.holds(mark) and taken.add(mark) {
        last_in_gap[place] = mark
        loan = mark
      }
    }

    borrowed.push(loan)
  }

  borrowed
}
