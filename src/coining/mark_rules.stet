// What makes a new book's mark right. An "old" book is one that the list already gives a mark.
part of coining

// `subject` has the books in this one's collection and subject, and `marks_by_line` has the new
// marks.
pub spec fn is_well_marked(book: Entry, subject: [Entry], marks_by_line: Map<Int, Mark>) -> Bool {
  if book.number.mark is not none { return true }
  name = name_of(book, subject) else return false
  mark = marks_by_line.get(book.line_number) else return false
  suits_old_books(name, mark, subject) and every other in subject {
    if other.number.mark is none {
      name_of(other, subject) is some(other_name)
        and marks_by_line.get(other.line_number) is some(other_mark)
        and suits_new_book(name, mark, other_name, other_mark, subject)
    }
  }
}

// Another volume or copy of an old title gets that title's lowest mark. Any other book's mark is
// unused, and is strictly between all the marks of the old titles on either side of it.
pub spec fn suits_old_books(name: Name, mark: Mark, subject: [Entry]) -> Bool {
  if is_old_title(name, subject) {
    (any book in subject { name_of(book, subject) == name and book.number.mark == mark })
      and every book in subject {
        if name_of(book, subject) == name and book.number.mark is some(own) { mark <= own }
      }
  } else {
    every book in subject {
      if book.number.mark is some(own) {
        own != mark
          and if name_of(book, subject) is some(other) {
            (if is_next(other, name, subject) { own < mark })
              and if is_next(name, other, subject) { mark < own }
          }
      }
    }
  }
}

// True of a new book that can't be filed, or whose neighbors leave no room for a mark of its
// letter.
pub spec fn cannot_be_marked(book: Entry, subject: [Entry]) -> Bool {
  if book.number.mark is not none { return false }
  name = name_of(book, subject) else return true
  typing.looks_blank(book.title) or is_crowded_out(name, subject)
}

pub spec fn is_crowded_out(name: Name, subject: [Entry]) -> Bool {
  not is_old_title(name, subject) and every mark: Mark {
    if mark.initial == name.initial() and mark.digits != "" {
      not suits_old_books(name, mark, subject)
    }
  }
}

// Two new books of one title share a mark. Two new titles don't, and those in one gap are in order.
pub spec fn suits_new_book(
  name: Name,
  mark: Mark,
  other: Name,
  other_mark: Mark,
  subject: [Entry],
) -> Bool {
  if name == other { return mark == other_mark }
  if is_old_title(name, subject) or is_old_title(other, subject) { return true }
  mark != other_mark and if is_next(name, other, subject) { mark < other_mark }
}

// A book is offered the lowest mark that its author has to lend, unless the author has a marked
// book in its collection and subject. `own` has the author's books, and `offer` is none for no
// offer.
pub spec fn is_right_offer(offer: Mark?, book: Entry, own: [Entry]) -> Bool {
  author = author_of(book) else return offer is none
  if has_mark_in_subject(book, own) { offer is none } else { is_lowest_to_lend(offer, author, own) }
}

pub spec fn has_mark_in_subject(book: Entry, own: [Entry]) -> Bool {
  any other in own {
    other.number.mark is not none
      and other.number.collection == book.number.collection
      and other.number.subject == book.number.subject
  }
}

pub spec fn is_lowest_to_lend(lowest: Mark?, author: Author, own: [Entry]) -> Bool {
  (lowest is none or any book in own { book.number.mark == lowest and can_lend(book, author) })
    and every book in own {
      if book.number.mark is some(mark) and can_lend(book, author) {
        lowest is some(least) and least <= mark
      }
    }
}

// True if the book's mark is the letter that its author files under, and at least one digit.
pub spec fn can_lend(book: Entry, author: Author) -> Bool {
  book.number.mark is some(mark)
    and author.surname != ""
    and Int(author.surname[0]) - Int('a') == Int(mark.initial) - Int('A')
    and mark.digits != ""
}

// A book gets the mark that it's offered, unless that wouldn't suit the old books, or a title that
// files before it and has borrowed.
pub spec fn takes_its_offer(
  book: Entry,
  subject: [Entry],
  offers_by_line: Map<Int, Mark>,
  marks_by_line: Map<Int, Mark>,
) -> Bool {
  offer = offers_by_line.get(book.line_number) else return true
  name = name_of(book, subject) else return false
  marks_by_line.get(book.line_number) == offer
    or not suits_old_books(name, offer, subject)
    or any other in subject {
      name_of(other, subject) is some(other_name)
        and other_name < name
        and offers_by_line.get(other.line_number) is some(borrowed)
        and marks_by_line.get(other.line_number) == borrowed
        and not suits_new_book(other_name, borrowed, name, offer, subject)
    }
}

// True if `first` files before `second`, with no old book between them.
pub spec fn is_next(first: Name, second: Name, subject: [Entry]) -> Bool {
  first < second and every book in subject {
    if book.number.mark is not none and name_of(book, subject) is some(name) {
      not (first < name < second)
    }
  }
}

pub spec fn is_old_title(name: Name, subject: [Entry]) -> Bool {
  any book in subject {
    book.number.mark is not none and name_of(book, subject) == name
  }
}

pub spec fn same_subject(book: Entry, entries: [Entry]) -> [Entry] {
  entries.filter(
    other => other.number.collection == book.number.collection
      and other.number.subject == book.number.subject
  )
}

pub spec fn same_author(book: Entry, entries: [Entry]) -> [Entry] {
  entries.filter(other => author_of(other) == author_of(book))
}

pub spec fn name_of(book: Entry, subject: [Entry]) -> Name? {
  opaque
  works.name_of(card_of(book).work, subject.map(card_of))
}

pub spec fn card_of(book: Entry) -> Card {
  opaque
  (spelling, words) = works.spelling_and_words(book.title)
  Card { work: Work { author: author_of(book), spelling }, words }
}

pub spec fn author_of(book: Entry) -> Author? {
  opaque
  filing.author_of(book.author)
}
