// Why coining changes only the lines of new books, and gives each line a mark that suits its book.
part of coining

proof fn adds_part(text: [u8], line: [u8]) {
  require text == "" or text.ends_with("\n"), not line.has('\n')

  spec before = text.parts('\n')
  claim (text + line + "\n").parts('\n') == before[..before.size - 1] + [line, ""]
}

proof fn finds_new_book(entries: [Entry], lines: [Str], at: Int) {
  require packing_list.are_entries_for(entries, lines, lines.size), 0 <= at < lines.size
  claim has_new_book(entries, at + 1) == needs_mark(lines[at])
}

spec fn entries_of(books: [FiledBook]) -> [Entry] { books.map(book => book.entry) }

// True if these are a subject's books, each with the name that it files by there.
spec fn are_named(books: [FiledBook]) -> Bool {
  every book in books { book.name == name_of(book.entry, entries_of(books)) }
}

spec fn are_titles_for(titles: [NewTitle], subject: [Entry]) -> Bool {
  (every title in titles {
    any entry in subject { is_title_for(title, entry, subject) }
  })
    and every entry in subject {
      if entry.number.mark is none {
        any title in titles { is_title_for(title, entry, subject) }
      }
    }
}

spec fn is_title_for(title: NewTitle, entry: Entry, subject: [Entry]) -> Bool {
  entry.number.mark is none
    and entry.line_number == title.line_number
    and name_of(entry, subject) == title.name
}

spec fn is_shelf_for(shelf: [Shelved], subject: [Entry]) -> Bool {
  (every book in shelf {
    any entry in subject {
      name_of(entry, subject) == book.name and entry.number.mark == book.mark
    }
  })
    and every entry in subject {
      if entry.number.mark is some(mark) and name_of(entry, subject) is some(name) {
        any book in shelf { book.name == name and book.mark == mark }
      }
    }
}

spec fn are_lowest(marks_by_name: Map<Name, Mark>, shelf: [Shelved]) -> Bool {
  every book in shelf {
    marks_by_name.get(book.name) is some(lowest)
      and lowest <= book.mark
      and any other in shelf { other.name == book.name and other.mark == lowest }
  }
}

spec fn are_marks_for(
  marks_by_name: Map<Name, Mark>,
  titles: [NewTitle],
  subject: [Entry],
) -> Bool {
  every title in titles {
    marks_by_name.get(title.name) is some(mark)
      and suits_old_books(title.name, mark, subject)
      and every other in titles {
        marks_by_name.get(other.name) is some(other_mark)
          and suits_new_book(title.name, mark, other.name, other_mark, subject)
      }
  }
}

spec fn are_offers_by_name(
  offers_by_name: Map<Name, Mark>,
  titles: [NewTitle],
  offers_by_line: Map<Int, Mark>,
) -> Bool {
  (every title in titles {
    if offers_by_line.has(title.line_number) { offers_by_name.has(title.name) }
  })
    and every name, mark in offers_by_name {
      any title in titles {
        title.name == name and offers_by_line.get(title.line_number) == mark
      }
    }
}

spec fn are_offers_taken(
  marks_by_name: Map<Name, Mark>,
  titles: [NewTitle],
  subject: [Entry],
  offers_by_name: Map<Name, Mark>,
) -> Bool {
  every title in titles {
    if offers_by_name.get(title.name) is some(offer) and marks_by_name.get(title.name) != offer {
      not suits_old_books(title.name, offer, subject) or any other in titles {
        other.name < title.name
          and offers_by_name.get(other.name) is some(borrowed)
          and marks_by_name.get(other.name) == borrowed
          and not suits_new_book(other.name, borrowed, title.name, offer, subject)
      }
    }
  }
}

// Only new books have offers, and two books of one title never have different ones.
spec fn are_consistent(offers_by_line: Map<Int, Mark>, subject: [Entry]) -> Bool {
  every book in subject {
    (if offers_by_line.has(book.line_number) { book.number.mark is none })
      and every other in subject { offers_agree(book, other, subject, offers_by_line) }
  }
}

spec fn offers_agree(
  book: Entry,
  other: Entry,
  subject: [Entry],
  offers_by_line: Map<Int, Mark>,
) -> Bool {
  name = name_of(book, subject) else return true
  offer = offers_by_line.get(book.line_number) else return true
  other_offer = offers_by_line.get(other.line_number) else return true
  name_of(other, subject) != name or offer == other_offer
}

proof fn offers_are_consistent(entries: [Entry], subject: [Entry], offers_by_line: Map<Int, Mark>) {
  require every book in entries {
    is_right_offer(offers_by_line.get(book.line_number), book, same_author(book, entries))
  }

  require every book in subject { entries.has(book) }
  claim are_consistent(offers_by_line, subject)

  prove every book in subject {
    every other in subject { offers_agree(book, other, subject, offers_by_line) }
  } by {
    same_offer(book, other, subject, entries, offers_by_line)
  }
}

proof fn same_offer(
  book: Entry,
  other: Entry,
  subject: [Entry],
  entries: [Entry],
  offers_by_line: Map<Int, Mark>,
) {
  require is_right_offer(offers_by_line.get(book.line_number), book, same_author(book, entries))
  require is_right_offer(offers_by_line.get(other.line_number), other, same_author(other, entries))
  claim offers_agree(book, other, subject, offers_by_line)

  if name_of(book, subject) is not none
      and name_of(book, subject) == name_of(other, subject)
      and offers_by_line.has(book.line_number)
      and offers_by_line.has(other.line_number) {
    files_under_author(book, subject)
    files_under_author(other, subject)
  }
}

// No other spelling of its title takes a book away from its author's.
proof fn files_under_author(book: Entry, subject: [Entry]) {
  claim if name_of(book, subject) is some(name) and author_of(book) is some(author) {
    name.is_under(author)
  }

  work = card_of(book).work
  cards = subject.map(card_of)
  if work.author is some(author) {
    prove works.name_as_copy(work, cards) is none
    prove if works.earliest_name(work, cards) is some(name) { name.is_under(author) }
  }
}

proof fn shelf_stands_for_offers(
  marks_by_name: Map<Name, Mark>,
  titles: [NewTitle],
  subject: [Entry],
  offers_by_name: Map<Name, Mark>,
  shelf: [Shelved],
  unmarked: [NewTitle],
  coined: [Mark],
  taken: Set<Mark>,
) {
  require is_shelf_for(shelf, subject), are_lowest(marks_by_name, shelf), are_new(unmarked, shelf)
  require takes_offers(coined, unmarked, offers_by_name, shelf, taken)
  require every at, title in unmarked {
    marks_by_name.get(title.name) == coined[at] and titles.has(title)
  }

  require every title in titles {
    (any book in shelf { book.name == title.name })
      or any kept in unmarked { kept.name == title.name }
  }

  require every mark in taken {
    any entry in subject { entry.number.mark == mark }
  }

  claim are_offers_taken(marks_by_name, titles, subject, offers_by_name)

  same_neighbors(shelf, subject)
}

proof fn offer_taken_by_name(
  book: Entry,
  subject: [Entry],
  titles: [NewTitle],
  offers_by_line: Map<Int, Mark>,
  offers_by_name: Map<Name, Mark>,
  marks_by_name: Map<Name, Mark>,
  marks_by_line: Map<Int, Mark>,
) {
  require subject.has(book),
    are_titles_for(titles, subject),
    are_consistent(offers_by_line, subject)
  require are_offers_by_name(offers_by_name, titles, offers_by_line),
    are_offers_taken(marks_by_name, titles, subject, offers_by_name)
  require every title in titles {
    marks_by_line.get(title.line_number) == marks_by_name.get(title.name)
  }

  claim takes_its_offer(book, subject, offers_by_line, marks_by_line)
}

proof fn same_neighbors(shelf: [Shelved], subject: [Entry]) {
  require is_shelf_for(shelf, subject)
  claim every first: Name {
    every second: Name {
      is_next(first, second, subject) == are_neighbors(first, second, shelf)
    }
  }

  claim every name: Name {
    is_old_title(name, subject) == any book in shelf { book.name == name }
  }
}

proof fn no_room_crowds_out(shelf: [Shelved], subject: [Entry]) {
  require is_shelf_for(shelf, subject)
  claim every name: Name {
    if has_no_room(name, shelf) and (every book in shelf { book.name != name }) {
      is_crowded_out(name, subject)
    }
  }
}

proof fn shelf_stands_for_subject(
  marks_by_name: Map<Name, Mark>,
  titles: [NewTitle],
  subject: [Entry],
  shelf: [Shelved],
  unmarked: [NewTitle],
  coined: [Mark],
  taken: Set<Mark>,
) {
  require is_shelf_for(shelf, subject), are_lowest(marks_by_name, shelf), are_new(unmarked, shelf)
  require coined.size == unmarked.size, are_coined(coined, unmarked, shelf, taken)
  require every at, title in unmarked { marks_by_name.get(title.name) == coined[at] }
  require every title in titles {
    (any book in shelf { book.name == title.name })
      or any kept in unmarked { kept.name == title.name }
  }

  require every entry in subject {
    if entry.number.mark is some(mark) { taken.has(mark) }
  }

  claim are_marks_for(marks_by_name, titles, subject)

  same_neighbors(shelf, subject)
}

proof fn marked_by_name(
  book: Entry,
  subject: [Entry],
  titles: [NewTitle],
  marks_by_name: Map<Name, Mark>,
  marks_by_line: Map<Int, Mark>,
) {
  require subject.has(book),
    are_titles_for(titles, subject),
    are_marks_for(marks_by_name, titles, subject)
  require every title in titles {
    marks_by_line.get(title.line_number) == marks_by_name.get(title.name)
  }

  claim is_well_marked(book, subject, marks_by_line)
}

proof fn other_subjects_stand(
  book: Entry,
  entries: [Entry],
  subject: [Entry],
  offers_by_line: Map<Int, Mark>,
  earlier: Map<Int, Mark>,
  later: Map<Int, Mark>,
) {
  require entries.all_distinct(entry => entry.line_number), entries.has(book)
  require every other in subject { entries.has(other) and subject_of(other) != subject_of(book) }
  require every line_number: Int {
    has_new_book(subject, line_number) or later.get(line_number) == earlier.get(line_number)
  }

  require is_well_marked(book, same_subject(book, entries), earlier)
  require takes_its_offer(book, same_subject(book, entries), offers_by_line, earlier)
  claim is_well_marked(book, same_subject(book, entries), later)
  claim takes_its_offer(book, same_subject(book, entries), offers_by_line, later)

  prove every other in entries {
    if subject_of(other) == subject_of(book) {
      later.get(other.line_number) == earlier.get(other.line_number)
    }
  }
}
