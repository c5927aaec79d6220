// Says which books are one title, and where that title files.
//
// Two books in a subject are volumes or copies of one title if they're the same Work. A title may
// be typed in ways that file apart, as L'Afrique and L' Afrique do, and then it files at the
// earliest. The one other case is a book with no author, which `copies_with_no_author` describes.
import unicode
import ./filing { Author, Name }
import ./typing { is_space_or_sign, with_plain_apostrophes }

// An author and a title, without the differences in typing that don't count.
pub data Work { author: Author?, spelling: Text }

// What one line says: which work its book is, and the words that its title would file by.
pub data Card { work: Work, words: Text }

pub fn card_of(typed_author: Str, typed_title: Str) -> Card {
  (spelling, words) = spelling_and_words(typed_title)
  Card { work: Work { author: filing.author_of(typed_author), spelling }, words }
}

pub fn spelling_and_words(typed_title: Str) -> (Text, Text) {
  title = typing.normalize(typed_title)
  (spelling_of(title), filing.words_of(title))
}

// The title in lower case, with plain signs and no spaces beside them. Accents tell titles apart,
// so this can't fold case by `filing.plain_letters`, which drops them. `name_key` keeps them, and
// puts them back in normal form after folding.
fn spelling_of(title: Str) -> Text {
  folded = with_plain_apostrophes(unicode.name_key(title)).replace("…", "...")
  var spelling = "", last = ' '
  for word in unicode.words(folded) {
    var needs_space = not is_space_or_sign(last)
    for typed in word.chars {
      c = plain_sign(typed)
      if needs_space and not is_space_or_sign(c) { spelling.push(' ') }

      // Two hyphens are a dash and a dash is a hyphen, so a run of any length is one sign.
      if c != '-' or last != '-' { spelling.push_char(c) }
      last = c
      needs_space = false
    }
  }

  // Turkish pairs I with ı and İ with i, so all four are one letter here.
  spelling.replace("ı", "i").replace("i\u{307}", "i")
}

// Word processors swap these unasked.
fn plain_sign(c: Char) -> Char {
  match c {
    '“' | '”' | '„' | '«' | '»' => '"'
    '\u{2010}'..='\u{2015}' | '\u{2212}' => '-'  // hyphens, dashes and the minus sign
    else => c
  }
}

// Where the book would file if it were the only one. Returns none unless that's under a letter from
// A to Z, as marks are.
pub fn Card.name(self) -> Name? {
  claim if result is some(name) and @work.author is some(author) { name.is_under(author) }

  Author { surname, forenames } = (@work.author else @title_as_author())
  if surname.get(0) is not some('a'..='z') { return none }

  Name { surname, forenames, words: @words, spelling: @work.spelling }
}

// Returns the name that each work files by, given the cards of all the books in a subject. A work
// that files under no letter is left out.
pub fn names(cards: [Card]) -> Map<Work, Name> {
  claim every card in cards { result.get(card.work) == name_of(card.work, cards) }

  var names = earliest_names(cards)
  copies = copies_with_no_author(cards, names)
  for work, name in copies {
    invariant every other: Work {
      names.get(other)
        == if copies.has(other) and not _rest.has(other) {
          copies.get(other)
        } else {
          earliest_name(other, cards)
        }
    }

    names[work] = name
  }

  names
}

fn earliest_names(cards: [Card]) -> Map<Work, Name> {
  claim every work: Work { result.get(work) == earliest_name(work, cards) }

  var earliest = Map<Work, Name>()
  for at, card in cards {
    invariant every work: Work { earliest.get(work) == earliest_name(work, cards[..at]) }

    if card.name() is some(name) { keep_earlier(edit earliest, card.work, name) }
  }

  earliest
}

fn keep_earlier(edit names: Map<Work, Name>, work: Work, take name: Name) {
  if names.get(work) is some(other) and other <= name { return }
  names[work] = name
}

// A book with no author files as if its title were its author's surname.
fn Card.title_as_author(self) -> Author { Author { surname: @words, forenames: "" } }

// `| | Milk` files just as `| Milk | Milk` does, so it's a copy of that book if the subject has it.
// It's enough that one of the title's spellings there files as the author does. Returns the name
// that each such copy takes.
fn copies_with_no_author(cards: [Card], earliest: Map<Work, Name>) -> Map<Work, Name> {
  proved require every work: Work { earliest.get(work) == earliest_name(work, cards) }
  claim every card in cards { result.get(card.work) == name_as_copy(card.work, cards) }

  var copies = Map<Work, Name>()
  if cards.all(card => card.work.author is not none) { return copies }

  for at, card in cards {
    invariant every work: Work {
      copies.get(work) == earliest_of(cards[..at].map(done => original_for(work, done, cards)))
    }

    if earliest.get(Work { ..card.work, author: card.title_as_author() }) is some(name) {
      keep_earlier(edit copies, Work { ..card.work, author: none }, name)
    }
  }

  copies
}

// A work files at the earliest of its spellings among these cards, unless it's another's copy.
pub spec fn name_of(work: Work, cards: [Card]) -> Name? {
  name_as_copy(work, cards) else earliest_name(work, cards)
}

pub spec fn earliest_name(work: Work, cards: [Card]) -> Name? {
  earliest_of(cards.map(card => if card.work == work { card.name() } else { none }))
}

// A work with no author files with the same title by an author who's named for it, if any.
pub spec fn name_as_copy(work: Work, cards: [Card]) -> Name? {
  earliest_of(cards.map(card => original_for(work, card, cards)))
}

pub spec fn original_for(work: Work, card: Card, cards: [Card]) -> Name? {
  if work.author is not none or work.spelling != card.work.spelling { return none }
  author = Author { surname: card.words, forenames: "" }
  earliest_name(Work { author, spelling: work.spelling }, cards)
}

pub spec fn earliest_of(names: [Name?]) -> Name? {
  claim result is none or names.has(result)
  claim every other in names {
    if other is some(name) { result is some(first) and first <= name }
  }

  last = names.last() else return none
  before = earliest_of(names[..names.size - 1]) else return last
  if last is some(name) and name < before { name } else { before }
}
