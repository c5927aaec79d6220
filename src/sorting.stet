// Puts books in shelf order.
part proofs/sorting

import ./call_number { CallNumber }
import ./packing_list { Book, BookBox, Refusal, all_books, book_lines, is_book_line, is_printable }
import ./ranges

// Returns the list with each box in order, or with all its books in new boxes of at most `per_box`.
pub fn sort_list(list: Str, per_box: Capacity?) -> Text {
  // The books' lines that go out are the ones that came in, each just as many times.
  claim if succeeds {
    is_permutation(book_lines(result), list.lines().filter(line => is_book_line(line)))
  }

  // They go out in the sorted order, and only reading or filling new boxes can refuse a list.
  claim if packing_list.parse(list) returns listed {
    if per_box is some(capacity) {
      succeeds == (fill_new_boxes(listed, capacity) succeeds)
        and if succeeds {
          book_lines(result) == all_books(fill_new_boxes(listed, capacity)).map(book => book.text)
        }
    } else {
      succeeds and book_lines(result) == all_books(sort_each(listed)).map(book => book.text)
    }
  }

  boxes = packing_list.parse(list)
  sorted = if per_box is some(capacity) {
    fill_new_boxes(boxes, capacity)
  } else {
    sort_each(boxes)
  }

  prove every box in sorted { is_printable(box) }
  packing_list.format(sorted)
}

// Each book stays in its box, and copies of a call number keep the order that they had.
pub fn sort_each(boxes: [BookBox]) -> List<BookBox> {
  claim result.size == boxes.size
  claim every at, box in result {
    box.name == boxes[at].name and is_permutation(box.books, boxes[at].books)
  }

  claim every box in result { is_in_shelf_order(box.books) }
  claim every at, box in result { keeps_copies_in_order(box.books, boxes[at].books) }
  claim is_permutation(all_books(result), all_books(boxes))
  claim if every box in boxes { is_printable(box) } {
    every box in result { is_printable(box) }
  }

  sorted =
    boxes.map(box => BookBox { name: box.name, books: box.books.sorted_by(book => book.number) })
  proof same_books(sorted, boxes)
  proof if every box in boxes { is_printable(box) } { stays_printable(sorted, boxes) }
  sorted
}

pub type Capacity = Int where it >= 1, "must be at least 1"

// Sorts all the books together, and fills new boxes with them. Copies of a call number go in the
// same box, since no label could tell two boxes that shared one apart.
pub fn fill_new_boxes(boxes: [BookBox], capacity: Capacity) -> List<BookBox> {
  claim if succeeds {
    is_permutation(all_books(result), all_books(boxes)) and is_in_shelf_order(all_books(result))
  }

  claim if succeeds {
    every box in result { 1 <= box.books.size <= capacity }
  }

  claim if succeeds { keeps_copies_in_order(all_books(result), all_books(boxes)) }
  claim if succeeds {
    every at in 1..result.size { ranges.comes_before(result[at - 1], result[at]) }
  }

  claim if succeeds and (every box in boxes { is_printable(box) }) {
    every box in result { is_printable(box) }
  }

  claim succeeds
    == every book in all_books(boxes) { copies(all_books(boxes), book.number) <= capacity }

  books = boxes.flat_map(box => box.books).sorted_by(book => book.number)
  var packed = List<BookBox>(), start = 0
  while start < books.size {
    invariant 0 <= start <= books.size and all_books(packed) == books[..start]
    invariant every at in 1..packed.size { ranges.comes_before(packed[at - 1], packed[at]) }
    invariant is_break(books, start)
    invariant if packed.last() is some(box) {
      every book in box.books {
        every later in books[start..] { book.number < later.number }
      }
    }

    invariant every book in books[..start] { copies(books, book.number) <= capacity }

    proof sorting_keeps_counts(books, all_books(boxes), capacity)
    proof counts_from(books, start, books[start].number)
    end = start + boxful(books[start..], capacity)
    proof few_copies(books, start, end)
    packed.push(BookBox { name: "Box {packed.size + 1}", books: books[start..end] })
    start = end
  }

  proof sorting_keeps_counts(books, all_books(boxes), capacity)
  proof if every box in boxes { is_printable(box) } { stays_printable(packed, boxes) }
  packed
}

// Returns how many of these sorted books go in the next box.
fn boxful(books: [Book], capacity: Capacity) -> Size {
  proved require books.size > 0, is_sorted(books)
  claim if succeeds {
    1 <= result <= min(capacity, books.size) and is_break(books, result)
  }

  claim if fails { copies(books, books[0].number) > capacity }

  if books.size <= capacity { return books.size }

  left_out = books[capacity]
  count = books[..capacity].partition_point(book => book.number < left_out.number)
  if count == 0 {
    proof count_join(
      books[..capacity + 1],
      books[capacity + 1..],
      book => book.number == books[0].number,
    )
    fail Refusal {
      line_number: left_out.line_number,
      reason: "{left_out.number} has more copies than fit in a box of {capacity}",
    }
  }

  count
}

pub spec fn is_sorted(books: [Book]) -> Bool { books.sorted((a, b) => a.number < b.number) }

pub spec fn is_in_shelf_order(books: [Book]) -> Bool {
  every at in 1..books.size { books[at - 1].number <= books[at].number }
}

pub spec fn keeps_copies_in_order(sorted: [Book], listed: [Book]) -> Bool {
  keeps_ties(sorted, listed, (a, b) => a.number < b.number)
}

pub spec fn copies(books: [Book], number: CallNumber) -> Int {
  books.count(book => book.number == number)
}
