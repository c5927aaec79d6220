// Puts books in alphabetical order. works.stet says which of them are one title.
import text_search
import unicode
import ./typing { is_space_or_sign, with_plain_apostrophes }

// A place in alphabetical order. Each title in a subject has its own, which its books share.
pub data Name {
  surname: Text,  // the author up to any comma, or the title if there's no author
  forenames: Text,
  words: Text,     // the title as filed
  spelling: Text,  // tells apart titles that file alike, such as those on C and on C++
} where surname.get(0) is some('a'..='z')

Name is Ordered

// The letter that the book files under, as a capital.
pub spec fn Name.initial(self) -> Int { Int(@surname[0]) - Int('a') + Int('A') }

// An author as filed, so that two spellings of one author are equal.
pub data Author { surname: Text, forenames: Text }

// Returns none for a book that has no author.
pub fn author_of(typed_author: Str) -> Author? {
  author = typing.normalize(typed_author)
  if author.is_empty() { return none }

  (surname, forenames) = author.cut(',')
  Author { surname: key(surname), forenames: key(forenames else "") }
}

// True if the book files under this author.
pub spec fn Name.is_under(self, author: Author) -> Bool {
  @surname == author.surname and @forenames == author.forenames
}

// Returns a title as it files, without its article. Pass it through `typing.normalize` first.
pub fn words_of(title: Str) -> Text { key(without_article(title)) }

// Text files word by word, whatever its case, accents and punctuation.
fn key(text: Str) -> Text {
  folded = plain_letters(text).replace("'", "")
  unicode.split_where(folded, is_space_or_sign).filter(word => not word.is_empty()).join(" ")
}

// Drops case and accents. With no accents left to match, and no dot to tell the Turkish i's apart,
// this can fold case more simply than `works.spelling_of` does.
fn plain_letters(text: Str) -> Text {
  if text.is_ascii() { return text.lower_ascii() }

  // text_search.fold only knows the commoner capitals and accents.
  text_search.fold(with_plain_apostrophes(unicode.fold_full(without_loose_accents(text))))
}

// Leaves the accents that are one character with their letter, as in é.
fn without_loose_accents(text: Str) -> Text { unicode.split_where(text, is_accent).join("") }

const diacritics = unicode.property_ranges("Diacritic") else panic("Unicode has this property")
const viramas = unicode.property_ranges("Grapheme_Link") else panic("Unicode has this property")

// A vowel sign isn't an accent, and nor is a virama, which takes a vowel away.
fn is_accent(c: Char) -> Bool {
  if unicode.category(c) is not (:nonspacing_mark | :enclosing_mark) { return false }
  unicode.script(c) is :inherited or (is_in(c, diacritics) and not is_in(c, viramas))
}

// `ranges` has the first and last code point of each range.
fn is_in(c: Char, ranges: [Int]) -> Bool {
  ranges.chunks(2).any(range => range[0] <= Int(c) <= range[1])
}

fn has_words(text: Str) -> Bool { not unicode.trim_where(text, is_space_or_sign).is_empty() }

// This needs the title's accents and punctuation, since "À la carte" and "A-Z" have no article.
fn without_article(title: Str) -> Str {
  (first, rest) = next_word(unicode.split_prefix_where(title, is_space_or_sign).1)
  is_article = match first.lower_ascii() {
    "a" => has_words(next_word(rest).0)  // It's just a letter in "A - Z" and "A & E".
    "an" | "the" => has_words(rest)
    else => false
  }

  if is_article { rest } else { title }
}

fn next_word(text: Str) -> (Str, Str) {
  unicode.split_prefix_where(unicode.trim(text), c => not c.is_space())
}
