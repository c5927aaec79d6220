// Puts a subject's marked books on a shelf in alphabetical order, and finds which new books are
// volumes or copies of those, and which need marks of their own.
part of coining

// A book, and the name that it files by in its subject, or none if it files under no letter.
data FiledBook { entry: read Entry, name: Name? }

// A book that has its mark, and one that needs one.
data Shelved { name: Name, mark: Mark, line_number: Int }
data NewTitle { name: Name, line_number: Int }

Shelved is Ordered
NewTitle is Ordered

// Returns each of a subject's books with the name that it files by.
fn file_books(subject: [Entry]) -> List<FiledBook> {
  claim entries_of(result) == subject and are_named(result)

  cards = subject.map(book => works.card_of(book.author, book.title))
  prove cards == subject.map(card_of)
  names = works.names(cards)
  books = List.filled_by(subject.size, at => FiledBook {
    entry: subject[at],
    name: names.get(cards[at].work),
  })

  prove entries_of(books) == subject
  books
}

fn new_titles_in(books: [FiledBook]) -> List<NewTitle> {
  spec subject = entries_of(books)
  proved require are_named(books)
  claim if succeeds { are_titles_for(result, subject) }
  claim if fails {
    any book in subject { cannot_be_marked(book, subject) }
  }

  var titles = List<NewTitle>()
  for book in books {
    if book.entry.number.mark is none { titles.push(new_title(book)) }
  }

  titles
}

fn new_title(book: FiledBook) -> NewTitle {
  claim fails == (typing.looks_blank(book.entry.title) or book.name is none)
  claim if succeeds {
    result.line_number == book.entry.line_number and result.name == book.name
  }

  if typing.looks_blank(book.entry.title) { fail no_title(book.entry) }
  NewTitle { name: book.name else fail no_letter(book.entry), line_number: book.entry.line_number }
}

// Returns a mark for each of these titles' names.
fn marks_for_titles(
  new_titles: [NewTitle],
  books: [FiledBook],
  offers_by_name: Map<Name, Mark>,
) -> Map<Name, Mark> {
  spec subject = entries_of(books)
  proved require are_named(books)
  claim if succeeds { are_marks_for(result, new_titles, subject) }
  claim if succeeds {
    are_offers_taken(result, new_titles, subject, offers_by_name)
  }

  claim if fails {
    any title in new_titles { is_crowded_out(title.name, subject) }
  }

  shelf = shelf_of(books)

  // A book with no name is nobody's neighbor, but its mark is taken all the same.
  taken = Set.of(books.filter_map(book => book.entry.number.mark))

  // Another volume or copy of a title shares its mark.
  var marks_by_name = lowest_marks(shelf)
  unmarked = each_once(new_titles.filter(title => not marks_by_name.has(title.name)))
  proof no_room_crowds_out(shelf, subject)
  spec in_use = taken
  coined = coin_on_shelf(unmarked, offers_by_name, shelf, taken)
  for at, mark in coined {
    invariant every done in 0..at { marks_by_name.get(unmarked[done].name) == coined[done] }

    marks_by_name[unmarked[at].name] = mark
  }

  proof shelf_stands_for_subject(
    marks_by_name, new_titles, subject, shelf, unmarked, coined, in_use,
  )
  proof shelf_stands_for_offers(
    marks_by_name, new_titles, subject, offers_by_name, shelf, unmarked, coined, in_use,
  )
  marks_by_name
}

fn shelf_of(books: [FiledBook]) -> List<Shelved> {
  spec subject = entries_of(books)
  proved require are_named(books)
  claim is_filed(result) and is_shelf_for(result, subject)

  var shelf = List<Shelved>()
  for at, book in books {
    invariant every done in books[..at] {
      if done.entry.number.mark is some(mark) and done.name is some(name) {
        any shelved in shelf { shelved.name == name and shelved.mark == mark }
      }
    }

    if book.entry.number.mark is some(mark) and book.name is some(name) {
      shelf.push(Shelved { name, mark, line_number: book.entry.line_number })
    }
  }

  shelf.sort()
  shelf
}

fn lowest_marks(shelf: [Shelved]) -> Map<Name, Mark> {
  proved require is_filed(shelf)
  claim every book in shelf {
    result.get(book.name) is some(lowest) and lowest <= book.mark
  }

  claim every name, mark in result {
    any book in shelf { book.name == name and book.mark == mark }
  }

  var lowest = Map<Name, Mark>()
  for at, book in reverse shelf {
    invariant every done in at..shelf.size {
      lowest.get(shelf[done].name) is some(mark) and mark <= shelf[done].mark
    }

    lowest[book.name] = book.mark
  }

  lowest
}

// Returns one title for each name, in alphabetical order.
fn each_once(take titles: List<NewTitle>) -> List<NewTitle> {
  claim every right in 0..result.size {
    every left in 0..right { result[left].name < result[right].name }
  }

  claim every title in old titles {
    any kept in result { kept.name == title.name }
  }

  claim every kept in result { (old titles).has(kept) }

  titles.sort()
  titles.dedup_by(title => title.name)
  titles
}
