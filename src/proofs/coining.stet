// Why coining changes only the lines of new books, and gives each line a mark that suits its book.
part of coining

proof fn adds_part(text: [u8], line: [u8]) {
  require text == "" or text.ends_with("\n"), not line.has('\n')

  spec before = text.parts('\n')
  claim (text + line + "\n").parts('\n') == before[..before.size - 1] + [line, ""]
}

proof fn finds_new_book(entries: [Entry], lines: [Str], at: Int) {
  require packing_list.are_entries_for(entries, lines, lines.size), 0 <= at < lines.size
  claim has_new_book(entries, at + 1) == needs_mark(lines[at])
}

spec fn are_names_for(names: [Name?], subject: [Entry]) -> Bool {
  names.size == subject.size and every at, book in subject { names[at] == name_of(book, subject) }
}

spec fn are_titles_for(titles: [NewTitle], entries: [Entry]) -> Bool {
  (every title in titles {
    any entry in entries { is_title_for(title, entry, entries) }
  })
    and every entry in entries {
      if entry.number.mark is none {
        any title in titles { is_title_for(title, entry, entries) }
      }
    }
}

spec fn is_title_for(title: NewTitle, entry: Entry, entries: [Entry]) -> Bool {
  entry.number.mark is none
    and entry.line_number == title.line_number
    and name_of(entry, entries) == title.name
}

spec fn is_shelf_for(shelf: [Shelved], entries: [Entry]) -> Bool {
  (every book in shelf {
    any entry in entries {
      name_of(entry, entries) == book.name and entry.number.mark == book.mark
    }
  })
    and every entry in entries {
      if entry.number.mark is some(mark) and name_of(entry, entries) is some(name) {
        any book in shelf { book.name == name and book.mark == mark }
      }
    }
}

spec fn are_lowest(marks: Map<Name, Mark>, shelf: [Shelved]) -> Bool {
  every book in shelf {
    marks.get(book.name) is some(lowest)
      and lowest <= book.mark
      and any other in shelf { other.name == book.name and other.mark == lowest }
  }
}

spec fn are_marks_for(marks: Map<Name, Mark>, titles: [NewTitle], entries: [Entry]) -> Bool {
  every title in titles {
    marks.get(title.name) is some(mark)
      and suits_old_books(title.name, mark, entries)
      and every other in titles {
        marks.get(other.name) is some(other_mark)
          and suits_new_book(title.name, mark, other.name, other_mark, entries)
      }
  }
}

spec fn are_offers_by_name(
  by_name: Map<Name, Mark>,
  titles: [NewTitle],
  by_line: Map<Int, Mark>,
) -> Bool {
  (every title in titles {
    if by_line.has(title.line_number) { by_name.has(title.name) }
  })
    and every name, mark in by_name {
      any title in titles {
        title.name == name and by_line.get(title.line_number) == mark
      }
    }
}

spec fn are_offers_taken(
  marks: Map<Name, Mark>,
  titles: [NewTitle],
  entries: [Entry],
  offers: Map<Name, Mark>,
) -> Bool {
  every title in titles {
    if offers.get(title.name) is some(offer) and marks.get(title.name) != offer {
      not suits_old_books(title.name, offer, entries) or any other in titles {
        other.name < title.name
          and offers.get(other.name) is some(borrowed)
          and marks.get(other.name) == borrowed
          and not suits_new_book(other.name, borrowed, title.name, offer, entries)
      }
    }
  }
}

// Only new books have offers, and two books of one title never have different ones.
spec fn are_consistent(offers: Map<Int, Mark>, subject: [Entry]) -> Bool {
  every book in subject {
    (if offers.has(book.line_number) { book.number.mark is none })
      and every other in subject { offers_agree(book, other, subject, offers) }
  }
}

spec fn offers_agree(book: Entry, other: Entry, subject: [Entry], offers: Map<Int, Mark>) -> Bool {
  name = name_of(book, subject) else return true
  offer = offers.get(book.line_number) else return true
  other_offer = offers.get(other.line_number) else return true
  name_of(other, subject) != name or offer == other_offer
}

proof fn offers_are_consistent(entries: [Entry], books: [Entry], offers: Map<Int, Mark>) {
  require every book in entries {
    is_right_offer(offers.get(book.line_number), book, same_author(book, entries))
  }

  require every book in books { entries.has(book) }
  claim are_consistent(offers, books)

  prove every book in books {
    every other in books { offers_agree(book, other, books, offers) }
  } by {
    same_offer(book, other, books, entries, offers)
  }
}

proof fn same_offer(
  book: Entry,
  other: Entry,
  subject: [Entry],
  entries: [Entry],
  offers: Map<Int, Mark>,
) {
  require is_right_offer(offers.get(book.line_number), book, same_author(book, entries))
  require is_right_offer(offers.get(other.line_number), other, same_author(other, entries))
  claim offers_agree(book, other, subject, offers)

  if name_of(book, subject) is not none
      and name_of(book, subject) == name_of(other, subject)
      and offers.has(book.line_number)
      and offers.has(other.line_number) {
    files_under_author(book, subject)
    files_under_author(other, subject)
  }
}

// No other spelling of its title takes a book away from its author's.
proof fn files_under_author(book: Entry, subject: [Entry]) {
  claim if name_of(book, subject) is some(name) and author_of(book) is some(author) {
    name.is_under(author)
  }

  title = card_of(book).title
  cards = subject.map(card_of)
  if title.author is some(author) {
    prove namesake_name(title, cards) is none
    prove if earliest_name(title, cards) is some(name) { name.is_under(author) }
  }
}

proof fn shelf_stands_for_offers(
  marks: Map<Name, Mark>,
  titles: [NewTitle],
  entries: [Entry],
  offers: Map<Name, Mark>,
  shelf: [Shelved],
  unmarked: [NewTitle],
  coined: [Mark],
  taken: Set<Mark>,
) {
  require is_shelf_for(shelf, entries), are_lowest(marks, shelf), are_new(unmarked, shelf)
  require takes_offers(coined, unmarked, offers, shelf, taken)
  require every at, title in unmarked { marks.get(title.name) == coined[at] and titles.has(title) }
  require every title in titles {
    (any book in shelf { book.name == title.name })
      or any kept in unmarked { kept.name == title.name }
  }

  require every mark in taken {
    any entry in entries { entry.number.mark == mark }
  }

  claim are_offers_taken(marks, titles, entries, offers)

  same_neighbors(shelf, entries)
}

proof fn offer_taken_by_name(
  book: Entry,
  entries: [Entry],
  titles: [NewTitle],
  offers: Map<Int, Mark>,
  offered: Map<Name, Mark>,
  by_name: Map<Name, Mark>,
  by_line: Map<Int, Mark>,
) {
  require entries.has(book), are_titles_for(titles, entries), are_consistent(offers, entries)
  require are_offers_by_name(offered, titles, offers),
    are_offers_taken(by_name, titles, entries, offered)
  require every title in titles { by_line.get(title.line_number) == by_name.get(title.name) }
  claim takes_its_offer(book, entries, offers, by_line)
}

proof fn same_neighbors(shelf: [Shelved], entries: [Entry]) {
  require is_shelf_for(shelf, entries)
  claim every first: Name {
    every second: Name {
      is_next(first, second, entries) == are_neighbors(first, second, shelf)
    }
  }

  claim every name: Name {
    is_old_title(name, entries) == any book in shelf { book.name == name }
  }
}

proof fn no_room_crowds_out(shelf: [Shelved], entries: [Entry]) {
  require is_shelf_for(shelf, entries)
  claim every name: Name {
    if has_no_room(name, shelf) and (every book in shelf { book.name != name }) {
      is_crowded_out(name, entries)
    }
  }
}

proof fn shelf_stands_for_entries(
  marks: Map<Name, Mark>,
  titles: [NewTitle],
  entries: [Entry],
  shelf: [Shelved],
  unmarked: [NewTitle],
  coined: [Mark],
  taken: Set<Mark>,
) {
  require is_shelf_for(shelf, entries), are_lowest(marks, shelf), are_new(unmarked, shelf)
  require coined.size == unmarked.size, are_coined(coined, unmarked, shelf, taken)
  require every at, title in unmarked { marks.get(title.name) == coined[at] }
  require every title in titles {
    (any book in shelf { book.name == title.name })
      or any kept in unmarked { kept.name == title.name }
  }

  require every entry in entries {
    if entry.number.mark is some(mark) { taken.has(mark) }
  }

  claim are_marks_for(marks, titles, entries)

  same_neighbors(shelf, entries)
}

proof fn marked_by_name(
  book: Entry,
  entries: [Entry],
  titles: [NewTitle],
  by_name: Map<Name, Mark>,
  by_line: Map<Int, Mark>,
) {
  require entries.has(book),
    are_titles_for(titles, entries),
    are_marks_for(by_name, titles, entries)
  require every title in titles { by_line.get(title.line_number) == by_name.get(title.name) }
  claim is_well_marked(book, entries, by_line)
}

proof fn other_subjects_stand(
  book: Entry,
  entries: [Entry],
  books: [Entry],
  offers: Map<Int, Mark>,
  earlier: Map<Int, Mark>,
  later: Map<Int, Mark>,
) {
  require entries.all_distinct(entry => entry.line_number), entries.has(book)
  require every other in books { entries.has(other) and subject_of(other) != subject_of(book) }
  require every line_number: Int {
    has_new_book(books, line_number) or later.get(line_number) == earlier.get(line_number)
  }

  require is_well_marked(book, same_subject(book, entries), earlier)
  require takes_its_offer(book, same_subject(book, entries), offers, earlier)
  claim is_well_marked(book, same_subject(book, entries), later)
  claim takes_its_offer(book, same_subject(book, entries), offers, later)

  prove every other in entries {
    if subject_of(other) == subject_of(book) {
      later.get(other.line_number) == earlier.get(other.line_number)
    }
  }
}
