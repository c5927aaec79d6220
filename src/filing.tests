import ./cutter
import ./samples { Piece }
import ./works

fn name_of(author: Str, title: Str) -> Name? { works.card_of(author, title).name() }

fn name(author: Str, title: Str = "") -> Name {
  name_of(author, title) else panic("it begins with a letter")
}

fn letter_for(title: Str) -> Text { "{Char(cutter.mark_for(name("", title)).initial)}" }

test "these books are in alphabetical order" {
  books = [
    name("ʿAbdi"),
    name("Åberg"),
    name("", "The Camel"),
    name("Ngũgĩ wa Thiong'o"),
    name("Ngure"),
    name("Obama"),
    name("O’Brien"),
    name("Smith, Ann"),
    name("smith, ann", "The Ant"),
    name("Smith, Ann", "Bees"),
    name("Smith, Ann", "C Primer"),
    name("Smith, Ann", "C++ Primer"),
    name("Smith, Ann", "A Zebra"),
    name("Smith, Zoe"),
    name("Smith-Jones, Ann"),
    name("Smithe"),
  ]
  for at in 1..books.size { expect books[at - 1] < books[at] }
}

test "a title files under its first letter, unless its first word is an article" {
  opening = each("", " ", "“", "...")
  (word, letter) = each(("A", "A"), ("a", "A"), ("An", "A"), ("The", "T"), ("THE", "T"))
  sign = each("-", "–", ".", ". ", ", ", "+ ", "/", "&", ": ", "’ ", "” ")
  expect letter_for("{opening}{word}{sign}Zebra") == letter
  expect letter_for("{opening}{word}{each(" ", "\u{a0}", "  “")}Zebra") == "Z"
  expect letter_for("{opening}{word}") == letter
}

test "a word that only looks like an article isn't dropped" {
  expect letter_for(each("À la carte", "Án mạng", "A - Z of Camels", "A & E")) == "A"
  expect letter_for(each("Thé vert", "Thế giới", "The ?")) == "T"
  expect letter_for("The £ in Your Pocket") == "I"
}

test "every kind of apostrophe is the same, wherever it is" {
  apostrophe = each([
    "‘",
    "’",
    "‛",
    "`",
    "´",
    "′",
    "\u{2035}",
    "＇",
    "ʹ",
    "ʻ",
    "ʼ",
    "ʽ",
    "ʾ",
    "ʿ",
    "ˈ",
    "ˊ",
    "\u{02cb}",
    "ꞌ",
    "Ꞌ",
  ])
  author = each("Ng'ang'a, Ann", "'Abdi", "Ali, Sa'id", "")
  title = each("Camel's Tale", "'The Camel'", "Camels' Tales")
  expect name(author.replace("'", apostrophe), title.replace("'", apostrophe))
    == name(author, title)
  expect name("Ng{apostrophe}ang{apostrophe}a") == name("Nganga")
}

test "names that look the same are the same" (author: List<Piece>, title: List<Piece>) {
  (plain_author, odd_author) = samples.typed_twice(author)
  (plain_title, odd_title) = samples.typed_twice(title)
  expect name_of(odd_author, odd_title) == name_of(plain_author, plain_title)
}

// Unicode's five blocks of accents, and then some from Cyrillic, N'Ko, Ethiopic and Coptic.
const accents: List<(Int, Int)> = [
  (0x300, 0x36f),
  (0x1ab0, 0x1add),
  (0x1ae0, 0x1aeb),
  (0x1dc0, 0x1dff),
  (0x20d0, 0x20f0),
  (0xfe20, 0xfe2f),
  (0x483, 0x487),
  (0x7eb, 0x7f3),
  (0x135d, 0x135f),
  (0x2cef, 0x2cf1),
]

test "no accent counts in filing, but each one that can be seen tells titles apart" {
  (first, last) = each(accents)
  accent = Char.of(u32(each(first..last + 1))) else panic("it's a character")
  (before, after) = each(("O", "kara"), ("Ok", "ara"), ("Okará", ""))
  accented = "{before}{accent}{after}"
  expect author_of("{accented}, {accented}") == Author { surname: "okara", forenames: "okara" }
  expect name("", accented).surname == "okara" and name("Ali", accented).words == "okara"
  expect (name("Ali", accented) == name("Ali", before + after))
    == unicode.is_default_ignorable(accent)
}

test "a sign that spells a vowel or a consonant isn't an accent" {
  (one, other) = each(("कुमार", "कमार"), ("शर्मा", "शरमा"), ("がく", "かく"), ("Юрий", "Юрии"))
  expect author_of("Ali, {one}") != author_of("Ali, {other}")
}

test "case doesn't count for any letter of an author or a title" {
  for code in 0..=0x10ffff {
    letter = Char.of(u32(code)) else continue
    if not unicode.is_letter(letter) { continue }

    word = "Ka{letter}a"
    for recased in [unicode.upper("{letter}"), unicode.lower("{letter}")] {
      other = "Ka{recased}a"
      if other == word { continue }
      expect name("{other}, {other}", other) == name("{word}, {word}", word)
      expect name("", other) == name("", word)
    }
  }
}

test "the four Turkish i's are one letter" {
  word = "K{each("I", "İ", "ı")}z"
  expect name(word, word) == name("Kiz", "Kiz")
}

test "two authors are the same if they file the same" {
  expect author_of(each("MBÍTI,Joy", " Mbiti ,  Joy. ", "\u{200b}Mbiti, Joy"))
    == author_of("Mbiti, Joy")
  expect author_of(each("Mbiti, John", "Mbiti, J.", "Mbiti", "Mbiti Joy"))
    != author_of("Mbiti, Joy")
  expect author_of(each("", " \t", "\u{a0}\u{200e}")) is none
}

test "a book that doesn't file under a letter has no name" {
  expect name_of(each("", "Толстой", "50 Cent", "?"), "101 Camels") is none
  expect name_of("", "") is none
}
