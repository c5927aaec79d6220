// Puts books in alphabetical order.
import text_search
import unicode
import ./typing

// Books are in alphabetical order when their names are in order, and two books with the same name
// are volumes or copies of one title.
pub data Name {
  surname: Text,  // the author up to any comma, or the title if there's no author
  forenames: Text,
  words: Text,     // the title as filed
  spelling: Text,  // tells apart titles that file alike, such as those on C and on C++
} where surname.get(0) is some('a'..='z')

Name is Ordered

// An author as filed, so that two spellings of one author are equal.
pub data Author { surname: Text, forenames: Text }

// Returns none for a book that has no author.
pub fn author_of(typed_author: Str) -> Author? {
  author = typing.normalize(typed_author)
  if author.is_empty() { return none }

  (surname, forenames) = author.cut(',')
  Author { surname: key(surname), forenames: key(forenames else "") }
}

// True if the book files under this author.
pub spec fn Name.is_under(self, author: Author) -> Bool {
  @surname == author.surname and @forenames == author.forenames
}

// Two books with equal Titles are volumes or copies, however they were typed.
pub data Title { author: Author?, spelling: Text }

// What one line says of its book. `words` is the title as filed, which a space beside a sign can
// change.
pub data Card { title: Title, words: Text }

pub fn card_of(typed_author: Str, typed_title: Str) -> Card {
  (spelling, words) = spelling_and_words(typed_title)
  Card { title: Title { author: author_of(typed_author), spelling }, words }
}

pub fn spelling_and_words(typed_title: Str) -> (Text, Text) {
  title = typing.normalize(typed_title)
  (spelling_of(title), key(without_article(title)))
}

pub fn Card.without_author(self) -> Title { Title { author: none, spelling: @title.spelling } }

// The same title by an author who's named for it, as in `| Milk | Milk`.
pub fn Card.by_namesake(self) -> Title {
  Title { author: Author { surname: @words, forenames: "" }, spelling: @title.spelling }
}

// Returns none unless the book files under a letter from A to Z, as marks do.
pub fn Card.name(self) -> Name? {
  claim if result is some(name) and @title.author is some(author) { name.is_under(author) }

  Author { surname, forenames } = (@title.author else Author { surname: @words, forenames: "" })
  if surname.get(0) is not some('a'..='z') { return none }

  Name { surname, forenames, words: @words, spelling: @title.spelling }
}

// The title in lower case, with plain signs and no spaces beside them.
fn spelling_of(title: Str) -> Text {
  folded = with_plain_apostrophes(unicode.name_key(title)).replace("…", "...")
  var spelling = "", last = ' '
  for word in unicode.words(folded) {
    var needs_space = not is_space_or_sign(last)
    for typed in word.chars {
      c = plain_sign(typed)
      if needs_space and not is_space_or_sign(c) { spelling.push(' ') }

      // Two hyphens are a dash and a dash is a hyphen, so a run of any length is one sign.
      if c != '-' or last != '-' { spelling.push_char(c) }
      last = c
      needs_space = false
    }
  }

  // Turkish pairs I with ı and İ with i, so all four are one letter here.
  spelling.replace("ı", "i").replace("i\u{307}", "i")
}

// Word processors swap these unasked.
fn plain_sign(c: Char) -> Char {
  match c {
    '“' | '”' | '„' | '«' | '»' => '"'
    '\u{2010}'..='\u{2015}' | '\u{2212}' => '-'  // hyphens, dashes and the minus sign
    else => c
  }
}

// Text files word by word, whatever its case, accents and punctuation.
fn key(text: Str) -> Text {
  folded = plain_letters(text).replace("'", "")
  unicode.split_where(folded, is_space_or_sign).filter(word => not word.is_empty()).join(" ")
}

fn plain_letters(text: Str) -> Text {
  if text.is_ascii() { return text.lower_ascii() }

  // text_search.fold only knows the commoner capitals and accents.
  text_search.fold(with_plain_apostrophes(unicode.fold_full(without_loose_accents(text))))
}

// Folding case takes ŉ and ẚ apart, and the apostrophes that come out have to be plain too.
fn with_plain_apostrophes(folded: Str) -> Text { folded.replace("ʼ", "'").replace("ʾ", "'") }

// Leaves the accents that are one character with their letter, as in é.
fn without_loose_accents(text: Str) -> Text { unicode.split_where(text, is_accent).join("") }

const diacritics = unicode.property_ranges("Diacritic") else panic("Unicode has this property")
const viramas = unicode.property_ranges("Grapheme_Link") else panic("Unicode has this property")

// A vowel sign isn't an accent, and nor is a virama, which takes a vowel away.
fn is_accent(c: Char) -> Bool {
  if unicode.category(c) is not (:nonspacing_mark | :enclosing_mark) { return false }
  unicode.script(c) is :inherited or (is_in(c, diacritics) and not is_in(c, viramas))
}

// `ranges` has the first and last code point of each range.
fn is_in(c: Char, ranges: [Int]) -> Bool {
  ranges.chunks(2).any(range => range[0] <= Int(c) <= range[1])
}

fn is_space_or_sign(c: Char) -> Bool { c.is_space() or unicode.is_punctuation_or_symbol(c) }

fn has_words(text: Str) -> Bool { not unicode.trim_where(text, is_space_or_sign).is_empty() }

// This needs the title's accents and punctuation, since "À la carte" and "A-Z" have no article.
fn without_article(title: Str) -> Str {
  (first, rest) = next_word(unicode.split_prefix_where(title, is_space_or_sign).1)
  is_article = match first.lower_ascii() {
    "a" => has_words(next_word(rest).0)  // It's just a letter in "A - Z" and "A & E".
    "an" | "the" => has_words(rest)
    else => false
  }

  if is_article { rest } else { title }
}

fn next_word(text: Str) -> (Str, Str) {
  unicode.split_prefix_where(unicode.trim(text), c => not c.is_space())
}

// The letter that the book files under, as a capital.
pub spec fn Name.initial(self) -> Int { Int(@surname[0]) - Int('a') + Int('A') }
