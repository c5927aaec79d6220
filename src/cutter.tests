import ./works

fn suggested(author: Str, title: Str = "") -> Mark? {
  mark_for(try works.card_of(author, title).name())
}

fn marks_for(authors: [Str]) -> Text {
  authors.map(author => "{suggested(author) else panic("it begins with a letter")}").join(" ")
}

test "suggests the marks in the Cutter table's own examples" {
  authors = ["IBM", "Idaho", "Import", "Sadron", "Shillingburg", "Symposium", "Campbell", "Cyert"]
  expect marks_for(authors) == "I26 I33 I47 S23 S55 S96 C36 C94"
}

test "a short name has a mark too" { expect marks_for(["X", "Li"]) == "X3 L5" }

test "any author and title have a mark or no name" (author: Text, title: Text) {
  if suggested(author, title) is some(mark) { expect mark.digits != "" }
}
