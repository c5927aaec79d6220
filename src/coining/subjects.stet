// Takes the list a subject at a time, since only books in one collection and subject are neighbors.
// Throughout coining, `entries` is the whole list, and `subject` is the books in one subject.
part of coining

// Returns the mark for each entry that has none, by its line number.
fn new_marks(take listed: List<Entry>) -> Map<Int, Mark> {
  spec entries = old listed
  proved require entries.all_distinct(entry => entry.line_number)
  claim if fails {
    any book in entries { cannot_be_marked(book, same_subject(book, entries)) }
  }

  claim if succeeds {
    every book in entries { is_well_marked(book, same_subject(book, entries), result) }
  }

  // Each book has its author's mark from elsewhere, unless that would break the rule above.
  claim if succeeds {
    every book in entries {
      takes_its_offer(book, same_subject(book, entries), offered_marks(entries), result)
    }
  }

  claim if succeeds {
    every line_number: Int {
      result.has(line_number) == has_new_book(entries, line_number)
    }
  }

  offers_by_line = offered_marks(listed)

  // The groups are copies, so the list is freed here.
  subjects = (take listed).group_by(entry => subject_of(entry))
  var marks_by_line = Map<Int, Mark>()
  for key, subject in subjects {
    invariant every line_number, _ in marks_by_line { has_new_book(entries, line_number) }

    invariant every book in entries {
      if not _rest.has(subject_of(book)) {
        is_well_marked(book, same_subject(book, entries), marks_by_line)
          and takes_its_offer(book, same_subject(book, entries), offers_by_line, marks_by_line)
      }
    }

    prove every book in entries {
      if subject_of(book) == key { same_subject(book, entries) == subject }
    }

    proof offers_are_consistent(entries, subject, offers_by_line)
    if subject.all(entry => entry.number.mark is not none) { continue }
    spec earlier = marks_by_line
    coin_in_subject(subject, offers_by_line, edit marks_by_line)
    prove every book in entries {
      if subject_of(book) != key
          and is_well_marked(book, same_subject(book, entries), earlier)
          and takes_its_offer(book, same_subject(book, entries), offers_by_line, earlier) {
        is_well_marked(book, same_subject(book, entries), marks_by_line)
          and takes_its_offer(book, same_subject(book, entries), offers_by_line, marks_by_line)
      }
    } by {
      other_subjects_stand(book, entries, subject, offers_by_line, earlier, marks_by_line)
    }
  }

  marks_by_line
}

fn subject_of(entry: Entry) -> (Text, Subject) { (entry.number.collection, entry.number.subject) }

spec fn has_new_book(entries: [Entry], line_number: Int) -> Bool {
  any entry in entries {
    entry.line_number == line_number and entry.number.mark is none
  }
}

// Adds a mark for the line of each entry that has none.
fn coin_in_subject(
  subject: [Entry],
  offers_by_line: Map<Int, Mark>,
  edit marks_by_line: Map<Int, Mark>,
) {
  proved require subject.all_distinct(entry => entry.line_number)
  proved require are_consistent(offers_by_line, subject)
  claim if fails {
    any book in subject { cannot_be_marked(book, subject) }
  }

  claim if succeeds {
    every book in subject { is_well_marked(book, subject, marks_by_line) }
  }

  claim if succeeds {
    every book in subject {
      takes_its_offer(book, subject, offers_by_line, marks_by_line)
    }
  }

  claim if succeeds {
    every line_number: Int {
      if has_new_book(subject, line_number) {
        marks_by_line.has(line_number)
      } else {
        marks_by_line.get(line_number) == (old marks_by_line).get(line_number)
      }
    }
  }

  books = file_books(subject)
  new_titles = new_titles_in(books)
  offers_by_name = offers_for_titles(new_titles, offers_by_line)
  marks_by_name = marks_for_titles(new_titles, books, offers_by_name)
  for at, title in new_titles {
    invariant every done in 0..at {
      marks_by_line.get(new_titles[done].line_number) == marks_by_name.get(new_titles[done].name)
    }

    invariant every line_number: Int {
      has_new_book(subject, line_number)
        or marks_by_line.get(line_number) == (old marks_by_line).get(line_number)
    }

    marks_by_line[title.line_number] = marks_by_name[title.name]
  }

  prove every book in subject { is_well_marked(book, subject, marks_by_line) } by {
    marked_by_name(book, subject, new_titles, marks_by_name, marks_by_line)
  }

  prove every book in subject {
    takes_its_offer(book, subject, offers_by_line, marks_by_line)
  } by {
    offer_taken_by_name(
      book, subject, new_titles, offers_by_line, offers_by_name, marks_by_name, marks_by_line,
    )
  }
}
