// The rules for a box's name, which are the same in a list's headings and in LABELS.
import ./call_number
import ./typing

// Where a name is written. This decides only how a bad one is reported.
pub type Source = heading | label

pub table Mistake | message: Str {
  bad_heading     | "expected a box's name in brackets, as in [Box 1]"
  bad_label       | "expected a box's name before the colon, with any brackets in pairs"
  like_a_book     | "this looks like a book, and a box's name can't begin with a call number and a |"
}

// Returns none if a box may have this name.
pub fn mistake_in(name: Str, source: Source) -> Mistake? {
  mistake_for(source, is_well_formed(name), looks_like_book(name))
}

table mistake_for(source: Source, well_formed: Bool, like_book: Bool) -> Mistake? {
  _        | true  | false => none
  :label   | false | _     => :bad_label
  _        | _     | true  => :like_a_book
  :heading | false | false => :bad_heading
}

// A heading's first bracket has to stay open until its last. Otherwise the line may be a book's, as
// in "[599.63] M42 | Mwangi | Camels [large print]".
fn is_well_formed(name: Str) -> Bool {
  var depth = 0
  for c in name.bytes {
    if c == '[' { depth += 1 }
    if c == ']' { depth -= 1 }
    if depth < 0 { return false }
  }

  depth == 0 and not typing.looks_blank(name)
}

// A box can't have such a name, or a book's line that was put in brackets would be lost.
fn looks_like_book(name: Str) -> Bool {
  (number, some(_)) = name.cut('|') else return false
  _ = call_number.parse_draft(typing.normalize(number)) catch _ { return false }
  true
}

// Two names are one box's if they have the same key. Case counts.
pub fn key(name: Str) -> Text { typing.normalize(name) }
