// What makes a new book's mark right. An "old" book is one that the list already gives a mark.
part of coining

// `subject` has the books in this one's collection and subject, and `marks` has the new marks by
// line number.
pub spec fn is_well_marked(book: Entry, subject: [Entry], marks: Map<Int, Mark>) -> Bool {
  if book.number.mark is not none { return true }
  name = name_of(book) else return false
  mark = marks.get(book.line_number) else return false
  suits_old_books(name, mark, subject) and every other in subject {
    if other.number.mark is none {
      name_of(other) is some(other_name)
        and marks.get(other.line_number) is some(other_mark)
        and suits_new_book(name, mark, other_name, other_mark, subject)
    }
  }
}

// Another volume or copy of an old title gets that title's lowest mark. Any other book's mark is
// unused, and is strictly between all the marks of the old titles on either side of it.
pub spec fn suits_old_books(name: Name, mark: Mark, subject: [Entry]) -> Bool {
  if is_old_title(name, subject) {
    (any book in subject { name_of(book) == name and book.number.mark == mark })
      and every book in subject {
        if name_of(book) == name and book.number.mark is some(own) { mark <= own }
      }
  } else {
    every book in subject {
      if book.number.mark is some(own) {
        own != mark
          and if name_of(book) is some(other) {
            (if is_next(other, name, subject) { own < mark })
              and if is_next(name, other, subject) { mark < own }
          }
      }
    }
  }
}

// True of a new book that can't be filed, or whose neighbors leave no room for a mark of its
// letter.
pub spec fn cannot_be_marked(book: Entry, subject: [Entry]) -> Bool {
  if book.number.mark is not none { return false }
  name = name_of(book) else return true
  typing.looks_blank(book.title) or is_crowded_out(name, subject)
}

pub spec fn is_crowded_out(name: Name, subject: [Entry]) -> Bool {
  not is_old_title(name, subject) and every mark: Mark {
    if mark.initial == name.initial() and mark.digits != "" {
      not suits_old_books(name, mark, subject)
    }
  }
}

// Two new books of one title share a mark. Two new titles don't, and those in one gap are in order.
pub spec fn suits_new_book(
  name: Name,
  mark: Mark,
  other: Name,
  other_mark: Mark,
  subject: [Entry],
) -> Bool {
  if name == other { return mark == other_mark }
  if is_old_title(name, subject) or is_old_title(other, subject) { return true }
  mark != other_mark and if is_next(name, other, subject) { mark < other_mark }
}

// True if `first` files before `second`, with no old book between them.
pub spec fn is_next(first: Name, second: Name, subject: [Entry]) -> Bool {
  first < second and every book in subject {
    if book.number.mark is not none and name_of(book) is some(name) { not (first < name < second) }
  }
}

pub spec fn is_old_title(name: Name, subject: [Entry]) -> Bool {
  any book in subject { book.number.mark is not none and name_of(book) == name }
}

pub spec fn same_subject(book: Entry, entries: [Entry]) -> [Entry] {
  entries.filter(
    other => other.number.collection == book.number.collection
      and other.number.subject == book.number.subject
  )
}

pub spec fn name_of(book: Entry) -> Name? {
  opaque
  filing.name_of(book.author, book.title)
}
