// Takes the list a subject at a time, since only books in one collection and subject are neighbors.
part of coining

// Returns the mark for each entry that has none, by its line number.
fn new_marks(take listed: List<Entry>) -> Map<Int, Mark> {
  spec entries = old listed
  proved require entries.all_distinct(entry => entry.line_number)
  claim if fails {
    any book in entries { cannot_be_marked(book, same_subject(book, entries)) }
  }

  claim if succeeds {
    every book in entries { is_well_marked(book, same_subject(book, entries), result) }
  }

  // Each book has its author's mark from elsewhere, unless that would break the rule above.
  claim if succeeds {
    every book in entries {
      takes_its_offer(book, same_subject(book, entries), offered_marks(entries), result)
    }
  }

  claim if succeeds {
    every line_number: Int {
      result.has(line_number) == has_new_book(entries, line_number)
    }
  }

  offers = offered_marks(listed)

  // The groups are copies, so the list is freed here.
  subjects = (take listed).group_by(entry => subject_of(entry))
  var marks_by_line = Map<Int, Mark>()
  for subject, books in subjects {
    invariant every line_number, _ in marks_by_line { has_new_book(entries, line_number) }

    invariant every book in entries {
      if not _rest.has(subject_of(book)) {
        is_well_marked(book, same_subject(book, entries), marks_by_line)
          and takes_its_offer(book, same_subject(book, entries), offers, marks_by_line)
      }
    }

    prove every book in entries {
      if subject_of(book) == subject { same_subject(book, entries) == books }
    }

    proof offers_are_consistent(entries, books, offers)
    if books.all(entry => entry.number.mark is not none) { continue }
    spec earlier = marks_by_line
    coin_in_subject(books, offers, edit marks_by_line)
    prove every book in entries {
      if subject_of(book) != subject
          and is_well_marked(book, same_subject(book, entries), earlier)
          and takes_its_offer(book, same_subject(book, entries), offers, earlier) {
        is_well_marked(book, same_subject(book, entries), marks_by_line)
          and takes_its_offer(book, same_subject(book, entries), offers, marks_by_line)
      }
    } by {
      other_subjects_stand(book, entries, books, offers, earlier, marks_by_line)
    }
  }

  marks_by_line
}

fn subject_of(entry: Entry) -> (Text, Subject) { (entry.number.collection, entry.number.subject) }

spec fn has_new_book(entries: [Entry], line_number: Int) -> Bool {
  any entry in entries {
    entry.line_number == line_number and entry.number.mark is none
  }
}

// Adds a mark for the line of each entry that has none.
fn coin_in_subject(entries: [Entry], offers: Map<Int, Mark>, edit marks_by_line: Map<Int, Mark>) {
  proved require entries.all_distinct(entry => entry.line_number)
  proved require are_consistent(offers, entries)
  claim if fails {
    any book in entries { cannot_be_marked(book, entries) }
  }

  claim if succeeds {
    every book in entries { is_well_marked(book, entries, marks_by_line) }
  }

  claim if succeeds {
    every book in entries { takes_its_offer(book, entries, offers, marks_by_line) }
  }

  claim if succeeds {
    every line_number: Int {
      if has_new_book(entries, line_number) {
        marks_by_line.has(line_number)
      } else {
        marks_by_line.get(line_number) == (old marks_by_line).get(line_number)
      }
    }
  }

  names = names_in(entries)
  new_titles = new_titles_in(entries, names)
  offered = offers_by_name(new_titles, offers)
  marks_by_name = marks_for_titles(new_titles, entries, names, offered)
  for at, title in new_titles {
    invariant every done in 0..at {
      marks_by_line.get(new_titles[done].line_number) == marks_by_name.get(new_titles[done].name)
    }

    invariant every line_number: Int {
      has_new_book(entries, line_number)
        or marks_by_line.get(line_number) == (old marks_by_line).get(line_number)
    }

    marks_by_line[title.line_number] = marks_by_name[title.name]
  }

  prove every book in entries { is_well_marked(book, entries, marks_by_line) } by {
    marked_by_name(book, entries, new_titles, marks_by_name, marks_by_line)
  }

  prove every book in entries { takes_its_offer(book, entries, offers, marks_by_line) } by {
    offer_taken_by_name(book, entries, new_titles, offers, offered, marks_by_name, marks_by_line)
  }
}
