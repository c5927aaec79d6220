// Gives an author mark to each new title in a packing list, where a ? stands in for its mark. A
// title's neighbors are the books in its collection and subject, whichever boxes they're in.
part lending, mark_rules, titles, proofs/coining, proofs/gaps

import ./call_number { Mark, Subject }
import ./filing { Author, Card, Name, Title }
import ./marks { Gap }
import ./packing_list { Entry, Refusal }
import ./typing

// A book that has its mark, and one that needs one.
data Shelved { name: Name, mark: Mark, line_number: Int }
data NewTitle { name: Name, line_number: Int }

Shelved is Ordered
NewTitle is Ordered

// Returns the list with a mark in place of each ?.
pub fn coin(list: Str) -> Text {
  // Every line is printed, in its place, with no change but the mark that was coined for it.
  spec lines = list.lines()
  claim if succeeds {
    marks_by_line = new_marks(packing_list.entries(list))
    printed = result.parts('\n')
    printed.size == lines.size + 1
      and printed[lines.size] == ""
      and every at, line in lines { printed[at] == with_mark(line, marks_by_line.get(at + 1)) }
  }

  // A list that can be read is only refused for a book that can't be given a mark.
  claim if packing_list.entries(list) returns entries and fails {
    any book in entries { cannot_be_marked(book, same_subject(book, entries)) }
  }

  // No book that has a mark is renumbered, no heading changes, and no new book is missed.
  claim if succeeds {
    every at, line in lines { (result.parts('\n')[at] != line) == needs_mark(line) }
  }

  listed = packing_list.entries(list)
  spec entries = listed
  marks_by_line = new_marks(listed)
  prove every at, line in lines { marks_by_line.has(at + 1) == needs_mark(line) } by {
    finds_new_book(entries, lines, at)
  }

  prove every at, line in lines {
    (with_mark(line, marks_by_line.get(at + 1)) != line) == needs_mark(line)
  }

  var text = ""
  for at, line in list.lines() {
    invariant text.parts('\n').size == at + 1 and text.parts('\n')[at] == ""
    invariant every done in 0..at {
      text.parts('\n')[done] == with_mark(lines[done], marks_by_line.get(done + 1))
    }

    filled = filled_in(line, marks_by_line.get(at + 1))
    proof adds_part(text, filled)
    text.add("{filled}\n")
  }

  text
}

pub spec fn needs_mark(line: Str) -> Bool {
  packing_list.is_book_line(line)
    and packing_list.draft_on(line) is some(number)
    and number.mark is none
}

// The line with this mark, if any, in place of the first ? in its call number.
pub spec fn with_mark(line: [u8], mark: Mark?) -> [u8] {
  new = mark else return line
  (before, some(after)) = line.cut('?') else return line
  if before.has('|') { line } else { before + [new.initial] + new.digits + after }
}

fn filled_in(line: Str, mark: Mark?) -> Text {
  claim result == with_mark(line, mark)
  claim if not line.cut('|').0.has('?') { result == line }
  claim if not line.has('\n') { not result.has('\n') }

  if mark is some(new) and line.cut('|').0.find('?') is some(at) {
    "{line[..at]}{new}{line[at + 1..]}"
  } else {
    line
  }
}

// Returns the mark for each entry that has none, by its line number.
fn new_marks(take listed: List<Entry>) -> Map<Int, Mark> {
  spec entries = old listed
  proved require entries.all_distinct(entry => entry.line_number)
  claim if fails {
    any book in entries { cannot_be_marked(book, same_subject(book, entries)) }
  }

  claim if succeeds {
    every book in entries { is_well_marked(book, same_subject(book, entries), result) }
  }

  // Each book has its author's mark from elsewhere, unless that would break the rule above.
  claim if succeeds {
    every book in entries {
      takes_its_offer(book, same_subject(book, entries), offered_marks(entries), result)
    }
  }

  claim if succeeds {
    every line_number: Int {
      result.has(line_number) == has_new_book(entries, line_number)
    }
  }

  offers = offered_marks(listed)

  // The groups are copies, so the list is freed here.
  subjects = (take listed).group_by(entry => subject_of(entry))
  var marks_by_line = Map<Int, Mark>()
  for subject, books in subjects {
    invariant every line_number, _ in marks_by_line { has_new_book(entries, line_number) }

    invariant every book in entries {
      if not _rest.has(subject_of(book)) {
        is_well_marked(book, same_subject(book, entries), marks_by_line)
          and takes_its_offer(book, same_subject(book, entries), offers, marks_by_line)
      }
    }

    prove every book in entries {
      if subject_of(book) == subject { same_subject(book, entries) == books }
    }

    proof offers_are_consistent(entries, books, offers)
    if books.all(entry => entry.number.mark is not none) { continue }
    spec earlier = marks_by_line
    coin_in_subject(books, offers, edit marks_by_line)
    prove every book in entries {
      if subject_of(book) != subject
          and is_well_marked(book, same_subject(book, entries), earlier)
          and takes_its_offer(book, same_subject(book, entries), offers, earlier) {
        is_well_marked(book, same_subject(book, entries), marks_by_line)
          and takes_its_offer(book, same_subject(book, entries), offers, marks_by_line)
      }
    } by {
      other_subjects_stand(book, entries, books, offers, earlier, marks_by_line)
    }
  }

  marks_by_line
}

fn subject_of(entry: Entry) -> (Text, Subject) { (entry.number.collection, entry.number.subject) }

spec fn has_new_book(entries: [Entry], line_number: Int) -> Bool {
  any entry in entries {
    entry.line_number == line_number and entry.number.mark is none
  }
}

// Adds a mark for the line of each entry that has none.
fn coin_in_subject(entries: [Entry], offers: Map<Int, Mark>, edit marks_by_line: Map<Int, Mark>) {
  proved require entries.all_distinct(entry => entry.line_number)
  proved require are_consistent(offers, entries)
  claim if fails {
    any book in entries { cannot_be_marked(book, entries) }
  }

  claim if succeeds {
    every book in entries { is_well_marked(book, entries, marks_by_line) }
  }

  claim if succeeds {
    every book in entries { takes_its_offer(book, entries, offers, marks_by_line) }
  }

  claim if succeeds {
    every line_number: Int {
      if has_new_book(entries, line_number) {
        marks_by_line.has(line_number)
      } else {
        marks_by_line.get(line_number) == (old marks_by_line).get(line_number)
      }
    }
  }

  names = names_in(entries)
  new_titles = new_titles_in(entries, names)
  offered = offers_by_name(new_titles, offers)
  marks_by_name = marks_for_titles(new_titles, entries, names, offered)
  for at, title in new_titles {
    invariant every done in 0..at {
      marks_by_line.get(new_titles[done].line_number) == marks_by_name.get(new_titles[done].name)
    }

    invariant every line_number: Int {
      has_new_book(entries, line_number)
        or marks_by_line.get(line_number) == (old marks_by_line).get(line_number)
    }

    marks_by_line[title.line_number] = marks_by_name[title.name]
  }

  prove every book in entries { is_well_marked(book, entries, marks_by_line) } by {
    marked_by_name(book, entries, new_titles, marks_by_name, marks_by_line)
  }

  prove every book in entries { takes_its_offer(book, entries, offers, marks_by_line) } by {
    offer_taken_by_name(book, entries, new_titles, offers, offered, marks_by_name, marks_by_line)
  }
}

fn new_titles_in(entries: [Entry], names: [Name?]) -> List<NewTitle> {
  proved require are_names_for(names, entries)
  claim if succeeds { are_titles_for(result, entries) }
  claim if fails {
    any book in entries { cannot_be_marked(book, entries) }
  }

  var titles = List<NewTitle>()
  for at, entry in entries {
    if entry.number.mark is none { titles.push(new_title(entry, names[at])) }
  }

  titles
}

// Returns a mark for each of these titles' names. `entries` has all the books in their subject.
fn marks_for_titles(
  new_titles: [NewTitle],
  entries: [Entry],
  names: [Name?],
  offers: Map<Name, Mark>,
) -> Map<Name, Mark> {
  proved require are_names_for(names, entries)
  claim if succeeds { are_marks_for(result, new_titles, entries) }
  claim if succeeds { are_offers_taken(result, new_titles, entries, offers) }
  claim if fails {
    any title in new_titles { is_crowded_out(title.name, entries) }
  }

  shelf = shelf_of(entries, names)

  // A book with no name is nobody's neighbor, but its mark is taken all the same.
  taken = Set.of(entries.filter_map(entry => entry.number.mark))

  // Another volume or copy of a title shares its mark.
  var marks_by_name = lowest_marks(shelf)
  unmarked = each_once(new_titles.filter(title => not marks_by_name.has(title.name)))
  proof no_room_crowds_out(shelf, entries)
  spec in_use = taken
  coined = coin_on_shelf(unmarked, offers, shelf, taken)
  for at, mark in coined {
    invariant every done in 0..at { marks_by_name.get(unmarked[done].name) == coined[done] }

    marks_by_name[unmarked[at].name] = mark
  }

  proof shelf_stands_for_entries(
    marks_by_name, new_titles, entries, shelf, unmarked, coined, in_use,
  )
  proof shelf_stands_for_offers(
    marks_by_name, new_titles, entries, offers, shelf, unmarked, coined, in_use,
  )
  marks_by_name
}

fn shelf_of(entries: [Entry], names: [Name?]) -> List<Shelved> {
  proved require are_names_for(names, entries)
  claim is_filed(result) and is_shelf_for(result, entries)

  var shelf = List<Shelved>()
  for at, entry in entries {
    invariant every done in 0..at {
      if entries[done].number.mark is some(mark) and names[done] is some(name) {
        any book in shelf { book.name == name and book.mark == mark }
      }
    }

    if entry.number.mark is some(mark) and names[at] is some(name) {
      shelf.push(Shelved { name, mark, line_number: entry.line_number })
    }
  }

  shelf.sort()
  shelf
}

fn lowest_marks(shelf: [Shelved]) -> Map<Name, Mark> {
  proved require is_filed(shelf)
  claim every book in shelf {
    result.get(book.name) is some(lowest) and lowest <= book.mark
  }

  claim every name, mark in result {
    any book in shelf { book.name == name and book.mark == mark }
  }

  var lowest = Map<Name, Mark>()
  for at, book in reverse shelf {
    invariant every done in at..shelf.size {
      lowest.get(shelf[done].name) is some(mark) and mark <= shelf[done].mark
    }

    lowest[book.name] = book.mark
  }

  lowest
}

// Returns one title for each name, in alphabetical order.
fn each_once(take titles: List<NewTitle>) -> List<NewTitle> {
  claim every right in 0..result.size {
    every left in 0..right { result[left].name < result[right].name }
  }

  claim every title in old titles {
    any kept in result { kept.name == title.name }
  }

  claim every kept in result { (old titles).has(kept) }

  titles.sort()
  titles.dedup_by(title => title.name)
  titles
}

// Returns a mark for each title, and goes through the shelf a gap at a time.
fn coin_on_shelf(
  titles: [NewTitle],
  offers: Map<Name, Mark>,
  shelf: [Shelved],
  take taken: Set<Mark>,
) -> List<Mark> {
  spec in_use = old taken
  proved require is_filed(shelf), are_new(titles, shelf)
  claim if fails {
    any title in titles { has_no_room(title.name, shelf) }
  }

  claim if succeeds {
    result.size == titles.size and are_coined(result, titles, shelf, in_use)
  }

  claim if succeeds { takes_offers(result, titles, offers, shelf, in_use) }

  // The borrowing comes first, so that no mark is coined that a later title could have borrowed.
  borrowed = borrow(titles, offers, shelf, edit taken)
  var coined = List<Mark>()
  while coined.size < titles.size {
    // The marks so far are right and are taken, and no title that's left is in one of their gaps.
    invariant coined.size <= titles.size and are_coined(coined, titles, shelf, in_use)
    invariant every mark: Mark {
      if in_use.has(mark) or borrowed.has(mark) or coined.has(mark) { taken.has(mark) }
    }

    invariant every done, mark in coined {
      if borrowed[done] is some(loan) { mark == loan } else { not borrowed.has(mark) }
    }

    invariant every done in 0..coined.size {
      every later in coined.size..titles.size {
        not are_neighbors(titles[done].name, titles[later].name, shelf)
      }
    }

    rest = titles[coined.size..]
    place = place_of(rest[0].name, shelf)
    count = if shelf.get(place) is some(next) {
      rest.partition_point(title => title.name < next.name)
    } else {
      rest.size
    }

    loans = borrowed[coined.size..coined.size + count]
    fresh = coin_in_gap(rest[..count], loans, shelf, place, taken)
    taken.extend(fresh)
    coined.extend(fresh)
  }

  coined
}

// Returns how many of the shelved books file before this name.
fn place_of(name: Name, shelf: [Shelved]) -> Size {
  claim result <= shelf.size
  claim if is_filed(shelf) {
    every at, book in shelf { (at < result) == (book.name < name) }
  }

  shelf.partition_point(book => book.name < name)
}

fn gap_at(place: Size, shelf: [Shelved]) -> Gap {
  Gap { low: shelf.get(place - 1)?.mark, high: shelf.get(place)?.mark }
}

fn new_title(entry: Entry, filed_as: Name?) -> NewTitle {
  claim fails == (typing.looks_blank(entry.title) or filed_as is none)
  claim if succeeds {
    result.line_number == entry.line_number and result.name == filed_as
  }

  line_number = entry.line_number
  if typing.looks_blank(entry.title) {
    fail Refusal {
      line_number,
      reason: "a new book needs a title, as in 599.63 ? | Author | Title",
    }
  }

  name = filed_as else fail Refusal {
    line_number,
    reason: "the author, or the title if there's no author, has to begin with a letter from A to Z",
  }

  NewTitle { name, line_number }
}

// The titles are in alphabetical order, and `place` shelved books come before each of them.
fn coin_in_gap(
  titles: [NewTitle],
  borrowed: [Mark?],
  shelf: [Shelved],
  place: Size,
  taken: Set<Mark>,
) -> List<Mark> {
  proved require is_filed(shelf), place <= shelf.size, is_gap_for(titles, shelf, place)
  proved require borrowed.size == titles.size
  proved require marks.are_in_gap(borrowed, gap_at(place, shelf))
  claim if fails {
    any title in titles { has_no_room(title.name, shelf) }
  }

  claim if succeeds {
    result.size == titles.size and every at, mark in result {
      fits(titles[at].name, mark, shelf)
        and if borrowed[at] is some(loan) { mark == loan } else { not taken.has(mark) }
    }
  }

  claim if succeeds {
    every right in 0..result.size {
      every left in 0..right { result[left] < result[right] }
    }
  }

  gap = gap_at(place, shelf)
  wanted = titles.map(title => title.name.suggested_mark())
  if wanted.find_where(mark => not gap.has_room(mark.initial)) is some(at) {
    proof gap_has_neighbors(titles[at].name, shelf, place)
    before = shelf.get(place - 1)
    after = shelf.get(place)
    var limits = List<Text>()
    if before is some(book) { limits.push("after {book.mark} (line {book.line_number})") }
    if after is some(book) { limits.push("before {book.mark} (line {book.line_number})") }
    fail Refusal {
      line_number: titles[at].line_number,
      reason: "no mark that begins with {Char(wanted[at].initial)} fits {limits.join(" and ")}",
    }
  }

  marks.coin_around(borrowed, wanted, gap, taken)
}
