// Carries out the moves that a report prints for one box, as a packer would.
import ./samples { ListedBook, mention }

// A book, and the box or the pile that it's listed in.
pub data SourcedBook { book: ListedBook, source: Text }

// Takes this box's part of the report from `lines`, and expects it to have the fewest moves. `box`
// has the books that are there already. Returns the box after the moves.
pub fn follow(
  edit lines: Deque<Str>,
  name: Str,
  take box: List<ListedBook>,
  arriving: [SourcedBook] = [],
) -> List<ListedBook> {
  total = box.size + arriving.size
  fewest = total - most_that_can_stay(box)
  summary = if fewest == 0 { "in order" } else { "move {fewest} of {total} books" }
  expect lines.pop_front() == "{name}: {summary}"

  // How a line begins for each book that it could move.
  openings = box.map(book => (book, "  put {mention(book)} "))
    + arriving.map(item => (item.book, "  put {mention(item.book)} from {item.source} "))
  for _ in 0..fewest {
    line = lines.pop_front() else panic("a move is missing")
    (moved, opening) = openings.first_where(item => line.starts_with(item.1))
      else panic("the book doesn't belong in this box")
    box.retain(book => book != moved)
    after = box.find_where(book => line == "{opening}right after {mention(book)}")
    expect after is not none or line == "{opening}first"
    box.insert((after else -1) + 1, moved)
  }

  box
}

fn most_that_can_stay(books: [ListedBook]) -> Int {
  var ending_at = List<Int>()
  for at, book in books {
    var most = 1
    for before in 0..at {
      if books[before].rank <= book.rank { most = max(most, ending_at[before] + 1) }
    }

    ending_at.push(most)
  }

  ending_at.max() else 0
}
