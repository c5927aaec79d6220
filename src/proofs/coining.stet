// Why coining changes only the lines of new books.
part of coining

proof fn adds_part(text: [u8], line: [u8]) {
  require text == "" or text.ends_with("\n"), not line.has('\n')

  spec before = text.parts('\n')
  claim (text + line + "\n").parts('\n') == before[..before.size - 1] + [line, ""]

  parts_join(text + line, '\n', "")
  if text != "" {
    parts_join(text[..text.size - 1], '\n', line)
    parts_join(text[..text.size - 1], '\n', "")
  }
}

proof fn finds_new_book(entries: [Entry], lines: [Str], at: Int) {
  require packing_list.are_entries_for(entries, lines, lines.size), 0 <= at < lines.size
  claim has_new_book(entries, at + 1) == needs_mark(lines[at])
}
