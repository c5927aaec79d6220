// Gives an author the same mark in every subject. A new book is offered the mark from its author's
// other books, and borrows it if it fits among its own neighbors.
part of coining

// Returns the mark that each new book is offered, if any, by its line number.
fn offered_marks(entries: [Entry]) -> Map<Int, Mark> {
  proved require entries.all_distinct(entry => entry.line_number)
  claim every book in entries {
    is_right_offer(result.get(book.line_number), book, same_author(book, entries))
  }

  var offers_by_line = Map<Int, Mark>()
  if entries.all(entry => entry.number.mark is none) { return offers_by_line }
  if entries.all(entry => entry.number.mark is not none) { return offers_by_line }

  by_author = books_by_author(entries)
  for key, books in by_author {
    invariant every book in entries {
      if by_author.has(author_of(book)) and not _rest.has(author_of(book)) {
        is_right_offer(offers_by_line.get(book.line_number), book, same_author(book, entries))
      } else {
        not offers_by_line.has(book.line_number)
      }
    }

    prove every book in entries {
      if author_of(book) == key { same_author(book, entries) == books }
    }

    if key is some(author) { add_offers(author, books, edit offers_by_line) }
  }

  offers_by_line
}

fn add_offers(author: Author, books: [Entry], edit offers_by_line: Map<Int, Mark>) {
  proved require books.all_distinct(book => book.line_number)
  proved require every book in books {
    author_of(book) == author and not offers_by_line.has(book.line_number)
  }

  claim every book in books {
    is_right_offer(offers_by_line.get(book.line_number), book, books)
  }

  claim every line_number: Int {
    (any book in books { book.line_number == line_number })
      or offers_by_line.get(line_number) == (old offers_by_line).get(line_number)
  }

  lowest = lowest_to_lend(author, books) else return
  has_marks = Set.of(books.filter(book => book.number.mark is not none).map(subject_of))
  prove every book in books {
    has_marks.has(subject_of(book)) == has_mark_in_subject(book, books)
  }

  for at, book in books {
    invariant every done, other in books {
      offers_by_line.get(other.line_number)
        == if done < at and not has_marks.has(subject_of(other)) { lowest } else { none }
    }

    if not has_marks.has(subject_of(book)) { offers_by_line[book.line_number] = lowest }
  }
}

// Returns all the books of each author who has a new one.
fn books_by_author(entries: [Entry]) -> Map<Author?, List<Entry>> {
  claim every author, books in result { books == entries.filter(book => author_of(book) == author) }
  claim every book in entries {
    if book.number.mark is none { result.has(author_of(book)) }
  }

  // Filing is slow, so each spelling is only filed once.
  spellings = Set.of(entries.map(entry => entry.author)).keys()
  authors = Map.of(spellings, spelling => (spelling, filing.author_of(spelling)))

  prove every entry in entries {
    authors.get(entry.author) is some(author) and author == author_of(entry)
  }

  var groups = Map<Author?, List<Entry>>()
  for at, entry in entries {
    invariant every book in entries[..at] {
      if book.number.mark is none { groups.has(author_of(book)) }
    }

    if entry.number.mark is none { groups[authors[entry.author]] = [] }
  }

  for at, entry in entries {
    invariant every author, books in groups {
      books == entries[..at].filter(book => author_of(book) == author)
    }

    invariant every book in entries {
      if book.number.mark is none { groups.has(author_of(book)) }
    }

    if edit groups.get(authors[entry.author]) is some(books) { books.push(entry) }
  }

  groups
}

fn lowest_to_lend(author: Author, books: [Entry]) -> Mark? {
  claim is_lowest_to_lend(result, author, books)

  books.filter_map(book => lendable_mark(book, author)).min()
}

// A mark is only lent if it could have been coined for this author.
fn lendable_mark(book: Entry, author: Author) -> Mark? {
  claim result == if can_lend(book, author) { book.number.mark } else { none }

  mark = try book.number.mark
  if author.surname.get(0) == mark.initial.lower_ascii() and mark.digits != "" {
    mark
  } else {
    none
  }
}

// A title's volumes and copies borrow as one.
fn offers_for_titles(titles: [NewTitle], offers_by_line: Map<Int, Mark>) -> Map<Name, Mark> {
  claim are_offers_by_name(result, titles, offers_by_line)

  var offers_by_name = Map<Name, Mark>()
  for at, title in titles {
    invariant are_offers_by_name(offers_by_name, titles[..at], offers_by_line)

    if offers_by_line.get(title.line_number) is some(mark) { offers_by_name[title.name] = mark }
  }

  offers_by_name
}

// Returns the mark that each title borrows, if any, and adds those to `taken`. The titles are in
// alphabetical order, so of two whose offers clash, the first borrows.
fn borrow(
  titles: [NewTitle],
  offers_by_name: Map<Name, Mark>,
  shelf: [Shelved],
  edit taken: Set<Mark>,
) -> List<Mark?> {
  spec in_use = old taken
  proved require is_filed(shelf), are_new(titles, shelf)
  claim result.size == titles.size and are_borrowed(result, titles, shelf, in_use)
  claim every mark: Mark { taken.has(mark) == (in_use.has(mark) or result.has(mark)) }
  claim follows_offers(result, titles, offers_by_name, shelf, in_use)

  var borrowed = List<Mark?>(), last_in_gap = Map<Int, Mark>()
  for at, title in titles {
    invariant borrowed.size == at and are_borrowed(borrowed, titles, shelf, in_use)
    invariant every mark: Mark { taken.has(mark) == (in_use.has(mark) or borrowed.has(mark)) }
    invariant follows_offers(borrowed, titles, offers_by_name, shelf, in_use)
    invariant every done, loan in borrowed {
      if loan is some(mark) {
        last_in_gap.get(place_of(titles[done].name, shelf)) is some(last) and mark <= last
      }
    }

    invariant every place, last in last_in_gap {
      any done, loan in borrowed { loan == last and place_of(titles[done].name, shelf) == place }
    }

    var loan: Mark? = none
    if offers_by_name.get(title.name) is some(mark) {
      place = place_of(title.name, shelf)
      proof fits_its_gap(title.name, shelf, place)
      var gap = gap_at(place, shelf)
      if last_in_gap.get(place) is some(last) { gap.low = last }
      if gap.holds(mark) and taken.add(mark) {
        last_in_gap[place] = mark
        loan = mark
      }
    }

    borrowed.push(loan)
  }

  borrowed
}
