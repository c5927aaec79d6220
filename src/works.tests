import ./samples { Piece, TitlePart }

fn name(author: Str, title: Str) -> Name {
  card_of(author, title).name() else panic("it begins with a letter")
}

test "case and spacing may differ between two spellings of a title, but not its words or signs" {
  expect name("Ngũgĩ, J.", "Weep  Not") == name("NGUGI,J", "weep not")
  expect name("Ali", "C") != name("Ali", "C++")
  expect name("Ali", "A Camel") != name("Ali", "The Camel")
}

test "a title is the same in capitals, and with any spaces around its signs" (pieces: List<Piece>) {
  title = "Camels " + samples.typed_twice(pieces).0
  expect name("Ali", title.replace(":", each(" :", ": ", " : "))) == name("Ali", title)
  expect name("Ali", unicode.upper(title)) == name("Ali", title)
  expect name("Ali", "İki {title}") == name("Ali", "iki {title}")
}

test "a title is the same, however each of its signs is typed" (parts: List<TitlePart>) {
  author = each("Ali", "")
  space = each("", " ")
  expect card_of(author, parts.map(part => part.typed()).join(space)).name()
    == card_of(author, parts.map(part => part.plain()).join(space)).name()
}

test "any other two signs tell titles apart" {
  signs = ["", " ", "'", "''", "\"", "‹", "-", "_", "~", ".", "..", "...", ":", "+", "++"]
  expect Set.of(signs.map(sign => name("Ali", "Lions{sign}Life"))).size == signs.size
}
