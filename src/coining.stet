// Gives an author mark to each new title in a packing list, where a ? stands in for its mark. This
// file writes the marks into the list's lines. The parts find them, starting from subjects.stet,
// and mark_rules.stet says what makes one right.
part coining/subjects, coining/shelves, coining/lending, coining/gaps, coining/refusals
part coining/mark_rules, proofs/coining, proofs/gaps

import ./call_number { Mark, Subject }
import ./cutter
import ./filing { Author, Name }
import ./marks { Gap }
import ./packing_list { Entry, Refusal }
import ./typing
import ./works { Card, Work }

// Returns the list with a mark in place of each ?.
pub fn coin(list: Str) -> Text {
  // Every line is printed, in its place, with no change but the mark that was coined for it.
  spec lines = list.lines()
  claim if succeeds {
    marks_by_line = new_marks(packing_list.entries(list))
    printed = result.parts('\n')
    printed.size == lines.size + 1
      and printed[lines.size] == ""
      and every at, line in lines { printed[at] == with_mark(line, marks_by_line.get(at + 1)) }
  }

  // A list that can be read is only refused for a book that can't be given a mark.
  claim if packing_list.entries(list) returns entries and fails {
    any book in entries { cannot_be_marked(book, same_subject(book, entries)) }
  }

  // No book that has a mark is renumbered, no heading changes, and no new book is missed.
  claim if succeeds {
    every at, line in lines { (result.parts('\n')[at] != line) == needs_mark(line) }
  }

  listed = packing_list.entries(list)
  spec entries = listed
  marks_by_line = new_marks(listed)
  prove every at, line in lines { marks_by_line.has(at + 1) == needs_mark(line) } by {
    finds_new_book(entries, lines, at)
  }

  prove every at, line in lines {
    (with_mark(line, marks_by_line.get(at + 1)) != line) == needs_mark(line)
  }

  var text = ""
  for at, line in list.lines() {
    invariant text.parts('\n').size == at + 1 and text.parts('\n')[at] == ""
    invariant every done in 0..at {
      text.parts('\n')[done] == with_mark(lines[done], marks_by_line.get(done + 1))
    }

    filled = filled_in(line, marks_by_line.get(at + 1))
    proof adds_part(text, filled)
    text.add("{filled}\n")
  }

  text
}

pub spec fn needs_mark(line: Str) -> Bool {
  packing_list.is_book_line(line)
    and packing_list.draft_on(line) is some(number)
    and number.mark is none
}

// The line with this mark, if any, in place of the first ? in its call number.
pub spec fn with_mark(line: [u8], mark: Mark?) -> [u8] {
  new = mark else return line
  (before, some(after)) = line.cut('?') else return line
  if before.has('|') { line } else { before + [new.initial] + new.digits + after }
}

fn filled_in(line: Str, mark: Mark?) -> Text {
  claim result == with_mark(line, mark)
  claim if not line.cut('|').0.has('?') { result == line }
  claim if not line.has('\n') { not result.has('\n') }

  if mark is some(new) and line.cut('|').0.find('?') is some(at) {
    "{line[..at]}{new}{line[at + 1..]}"
  } else {
    line
  }
}
