// Gives an author the same mark in every subject. A new book is offered the mark from its author's
// other books, and borrows it if it fits among its own neighbors.
part of coining

// Returns the mark that each new book is offered, if any, by its line number.
fn offered_marks(entries: [Entry]) -> Map<Int, Mark> {
  var offers = Map<Int, Mark>()
  if entries.all(entry => entry.number.mark is none) { return offers }
  if entries.all(entry => entry.number.mark is not none) { return offers }

  for key, books in books_by_author(entries) {
    author = key else continue
    lowest = books.filter_map(book => lendable_mark(book, author)).min() else continue
    has_marks = Set.of(books.filter(book => book.number.mark is not none).map(subject_of))
    for book in books {
      if not has_marks.has(subject_of(book)) { offers[book.line_number] = lowest }
    }
  }

  offers
}

// Returns all the books of each author who has a new one.
fn books_by_author(entries: [Entry]) -> Map<Author?, List<Entry>> {
  // Filing is slow, so each spelling is only filed once.
  spellings = Set.of(entries.map(entry => entry.author)).keys()
  authors = Map.of(spellings, spelling => (spelling, filing.author_of(spelling)))

  new_books = entries.filter(entry => entry.number.mark is none)
  wanted = Set.of(new_books.map(entry => authors[entry.author]))
  entries
    .filter(entry => wanted.has(authors[entry.author]))
    .group_by(entry => authors[entry.author])
}

// A mark is only lent if it could have been coined for this author.
fn lendable_mark(book: Entry, author: Author) -> Mark? {
  mark = try book.number.mark
  if author.surname.get(0) == mark.initial.lower_ascii() and mark.digits != "" {
    mark
  } else {
    none
  }
}

// A title's volumes and copies borrow as one.
fn offers_by_name(titles: [NewTitle], offers: Map<Int, Mark>) -> Map<Name, Mark> {
  var by_name = Map<Name, Mark>()
  for title in titles {
    if offers.get(title.line_number) is some(mark) { by_name[title.name] = mark }
  }

  by_name
}

// Returns the mark that each title borrows, if any, and adds those to `taken`. The titles are in
// alphabetical order, so of two whose offers clash, the first borrows.
fn borrow(
  titles: [NewTitle],
  offers: Map<Name, Mark>,
  shelf: [Shelved],
  edit taken: Set<Mark>,
) -> List<Mark?> {
  spec in_use = old taken
  proved require is_filed(shelf), are_new(titles, shelf)
  claim result.size == titles.size and are_borrowed(result, titles, shelf, in_use)
  claim every mark: Mark { taken.has(mark) == (in_use.has(mark) or result.has(mark)) }

  var borrowed = List<Mark?>(), last_in_gap = Map<Int, Mark>()
  for at, title in titles {
    invariant borrowed.size == at and are_borrowed(borrowed, titles, shelf, in_use)
    invariant every mark: Mark { taken.has(mark) == (in_use.has(mark) or borrowed.has(mark)) }
    invariant every done, loan in borrowed {
      if loan is some(mark) {
        last_in_gap.get(place_of(titles[done].name, shelf)) is some(last) and mark <= last
      }
    }

    invariant every place, last in last_in_gap {
      any done, loan in borrowed { loan == last and place_of(titles[done].name, shelf) == place }
    }

    var loan: Mark? = none
    if offers.get(title.name) is some(mark) {
      place = place_of(title.name, shelf)
      proof fits_its_gap(title.name, shelf, place)
      var gap = gap_at(place, shelf)
      if last_in_gap.get(place) is some(last) { gap.low = last }
      if gap.holds(mark) and taken.add(mark) {
        last_in_gap[place] = mark
        loan = mark
      }
    }

    borrowed.push(loan)
  }

  borrowed
}
