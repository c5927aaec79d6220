// Says why a new book can't be given a mark.
part of coining

fn no_title(book: Entry) -> Refusal {
  Refusal {
    line_number: book.line_number,
    reason: "a new book needs a title, as in 599.63 ? | Author | Title",
  }
}

fn no_letter(book: Entry) -> Refusal {
  Refusal {
    line_number: book.line_number,
    reason: "the author, or the title if there's no author, has to begin with a letter from A to Z",
  }
}

// `before` and `after` are the title's neighbors.
fn no_room(title: NewTitle, wanted: Mark, before: read Shelved?, after: read Shelved?) -> Refusal {
  var limits = List<Text>()
  if before is some(book) { limits.push("after {book.mark} (line {book.line_number})") }
  if after is some(book) { limits.push("before {book.mark} (line {book.line_number})") }
  Refusal {
    line_number: title.line_number,
    reason: "no mark that begins with {Char(wanted.initial)} fits {limits.join(" and ")}",
  }
}
