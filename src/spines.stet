// Draws a sheet of spine labels to cut out, with each part of a call number on its own line.
import ./packing_list { Book, BookBox }

// These make a row 73 columns wide. A label with a longer part is widened, and never cut short.
const labels_per_row = 6
const least_width = 9

pub fn sheet(boxes: [BookBox]) -> Text {
  boxes.filter(box => not box.books.is_empty()).map(sheet_for_box).join("\n")
}

fn sheet_for_box(box: BookBox) -> Text {
  var text = if box.name is some(name) { "{name}\n" } else { "" }
  for books in box.books.chunks(labels_per_row) { text.add(row(books)) }
  text
}

fn row(books: [Book]) -> Text {
  labels = books.map(book => book.written_parts())
  widths = labels.map(parts => max(least_width, parts.map(part => part.size).max() else 0))
  height = labels.map(parts => parts.size).max() else 0
  edge = "+" + widths.map(width => "-".repeat(width + 2) + "+").join("") + "\n"

  var text = ""
  for line in 0..height {
    for at, parts in labels {
      text.add("| {(parts.get(line) else "").pad_end(widths[at])} ")
    }

    text.add("|\n")
  }

  edge + text + edge
}
