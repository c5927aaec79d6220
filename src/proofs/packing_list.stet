// Why a printed list has the lines that went into it.
part of packing_list

proof fn joins_lines(a: [u8], b: [u8]) {
  claim book_lines(a + "\n" + b) == book_lines(a) + book_lines(b)
}

proof fn adds_line(text: [u8], line: [u8]) {
  require text == "" or text.ends_with("\n")
  claim if not line.has('\n') {
    book_lines(text + line + "\n")
      == book_lines(text) + if is_book_line(line) { [line] } else { [] }
  }

  joins_lines(text + line, "")
  if text != "" {
    joins_lines(text[..text.size - 1], line)
    joins_lines(text[..text.size - 1], "")
  }
}

proof fn joins_boxes(texts: [[u8]], boxes: [BookBox]) {
  require texts.size == boxes.size
  require every at, box in boxes { book_lines(texts[at]) == box.books.map(book => book.text) }
  claim book_lines(texts.join("\n")) == all_books(boxes).map(book => book.text)

  last = boxes.size - 1
  if last > 0 {
    joins_boxes(texts[..last], boxes[..last])
    joins_lines(texts[..last].join("\n"), texts[last])
  }
}
