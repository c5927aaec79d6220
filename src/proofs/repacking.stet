// How labels and cuts in the sorted books stand for each other.
part of repacking

spec fn below(books: [Book], place: Place) -> Int {
  books.count(book => is_below(book.number, place))
}

// True if just the first `cut` books are below the place.
spec fn divides(books: [Book], place: Place, cut: Int) -> Bool {
  0 <= cut <= books.size and every at, book in books { is_below(book.number, place) == (at < cut) }
}

// Where a box starts among the books. The box after the last starts at their end.
spec fn cut_at(books: [Book], labels: [BoxLabel], box: Int) -> Int {
  if labels.get(box) is some(label) { below(books, label.start.place) } else { books.size }
}

proof fn counts_those_below(books: [Book], place: Place) {
  require is_sorted(books)
  claim divides(books, place, below(books, place))

  if books.size > 0 { counts_those_below(books[..books.size - 1], place) }
}

proof fn holds_between(books: [Book], label: BoxLabel) {
  require is_sorted(books)
  claim held(books, label)
    == max(below(books, label.end.place) - below(books, label.start.place), 0)
  claim if not label.end.place.is_before(label.start.place) {
    below(books, label.start.place) <= below(books, label.end.place)
  }

  counts_those_below(books, label.start.place)
  counts_those_below(books, label.end.place)
  if books.size > 0 { holds_between(books[..books.size - 1], label) }
}

proof fn holds_the_same(a: [Book], b: [Book], label: BoxLabel) {
  require is_permutation(a, b)
  claim held(a, label) == held(b, label)
}

spec fn describes(shelf: Shelf, books: [Book], labels: [BoxLabel]) -> Bool {
  is_sorted(books)
    and shelf.spots.size == books.size
    and shelf.boxes.size == labels.size
    and (every at, spot in shelf.spots {
      spot.is_copy == (at > 0 and books[at - 1].number == books[at].number)
    })
    and every at, box in shelf.boxes {
      box.start == below(books, labels[at].start.place)
        and box.end == below(books, labels[at].end.place)
        and box.is_spare == (labels[at].start.place == labels[at].end.place)
    }
}

// The present border stays if it divides the books at `cut`. Otherwise the new one is the shortest
// that does.
spec fn is_border_at(books: [Book], cut: Int, present: Border, border: Border) -> Bool {
  below(books, border.place) == cut
    and if below(books, present.place) == cut {
      border == present
    } else {
      0 < cut < books.size and borders.is_shortest(border, books[cut - 1].number, books[cut].number)
    }
}

spec fn are_labels_for(
  books: [Book],
  present: [BoxLabel],
  packing: [Int],
  labels: [BoxLabel],
) -> Bool {
  labels.size == present.size and packing.size == present.size + 1 and every box, label in labels {
    label.name == present[box].name
      and is_border_at(books, packing[box], present[box].start, label.start)
      and is_border_at(books, packing[box + 1], present[box].end, label.end)
  }
}

proof fn one_border_at(
  books: [Book],
  cut: Int,
  a: Border,
  b: Border,
  new_a: Border,
  new_b: Border,
) {
  require a.place == b.place, is_border_at(books, cut, a, new_a), is_border_at(books, cut, b, new_b)
  claim new_a.place == new_b.place
}

proof fn holds_stretch(books: [Book], all: [Book], label: BoxLabel) {
  require is_sorted(books), is_permutation(books, all)
  require not label.end.place.is_before(label.start.place)
  claim held(all, label) == below(books, label.end.place) - below(books, label.start.place) >= 0

  holds_between(books, label)
}

proof fn stretches_are_held(shelf: Shelf, books: [Book], all: [Book], labels: [BoxLabel]) {
  require describes(shelf, books, labels), is_permutation(books, all), are_joined(labels)
  claim every at, label in labels {
    held(all, label) == shelf.boxes[at].end - shelf.boxes[at].start
  } by {
    holds_stretch(books, all, label)
  }
}

proof fn nothing_changes(labels: [BoxLabel], count: Int) {
  claim changes(labels, labels, count) == 0

  if count > 0 { nothing_changes(labels, count - 1) }
}

spec fn cuts_of(books: [Book], labels: [BoxLabel]) -> [Int] {
  claim result.size == labels.size + 1
  claim every box, cut in result { cut == cut_at(books, labels, box) and 0 <= cut <= books.size }

  labels.map(label => below(books, label.start.place)) + [books.size]
}

// Any allowed labels cut the books in a way that `cuts.best` has considered.
proof fn is_a_packing(
  shelf: Shelf,
  books: [Book],
  all: [Book],
  present: [BoxLabel],
  labels: [BoxLabel],
) {
  require describes(shelf, books, present), is_permutation(books, all), are_joined(present)
  require is_allowed(all, present, labels, shelf.capacity)

  spec packing = cuts_of(books, labels)
  claim cuts.is_packing(shelf, packing)
  claim present.size - cuts.labels_kept(shelf, packing, present.size)
    <= changes(present, labels, present.size)

  prove every box, label in labels {
    packing[box] == below(books, label.start.place)
      and packing[box + 1] == below(books, label.end.place)
  }

  prove every box in 0..labels.size {
    cuts.may_hold(shelf, box, packing[box], packing[box + 1])
  } by {
    holds_stretch(books, all, labels[box])
    counts_those_below(books, labels[box].start.place)
  }

  changes_at_least(shelf, packing, present, labels, present.size)
}

proof fn changes_at_least(
  shelf: Shelf,
  packing: [Int],
  present: [BoxLabel],
  labels: [BoxLabel],
  count: Int,
) {
  require 0 <= count <= present.size,
    present.size == labels.size == shelf.boxes.size == packing.size - 1
  require every box, label in labels {
    if says_the_same(label, present[box]) {
      cuts.keeps_label(shelf.boxes[box], packing[box], packing[box + 1])
    }
  }

  claim count - cuts.labels_kept(shelf, packing, count) <= changes(present, labels, count)

  if count > 0 { changes_at_least(shelf, packing, present, labels, count - 1) }
}

proof fn changes_at_most(
  shelf: Shelf,
  packing: [Int],
  present: [BoxLabel],
  labels: [BoxLabel],
  count: Int,
) {
  require 0 <= count <= present.size,
    present.size == labels.size == shelf.boxes.size == packing.size - 1
  require every box, label in labels {
    if cuts.keeps_label(shelf.boxes[box], packing[box], packing[box + 1]) {
      says_the_same(label, present[box])
    }
  }

  claim changes(present, labels, count) <= count - cuts.labels_kept(shelf, packing, count)

  if count > 0 { changes_at_most(shelf, packing, present, labels, count - 1) }
}

// The labels for a packing are allowed, and change no more than it says.
proof fn stands_for_packing(
  shelf: Shelf,
  books: [Book],
  all: [Book],
  present: [BoxLabel],
  packing: [Int],
  labels: [BoxLabel],
) {
  require describes(shelf, books, present), is_permutation(books, all), are_joined(present)
  require cuts.is_packing(shelf, packing), are_labels_for(books, present, packing, labels)
  claim is_allowed(all, present, labels, shelf.capacity)
  claim changes(present, labels, present.size)
    <= present.size - cuts.labels_kept(shelf, packing, present.size)

  prove every box, label in labels {
    if cuts.keeps_label(shelf.boxes[box], packing[box], packing[box + 1]) {
      says_the_same(label, present[box])
    }
  } by {
    if shelf.boxes[box].is_spare {
      one_border_at(
        books,
        packing[box],
        present[box].start,
        present[box].end,
        label.start,
        label.end,
      )
    }
  }

  prove every box, label in labels {
    not label.end.place.is_before(label.start.place)
      and held(all, label) == packing[box + 1] - packing[box]
  } by {
    prove cuts.may_hold(shelf, box, packing[box], packing[box + 1])
    counts_those_below(books, label.end.place)
    holds_stretch(books, all, label)
  }

  prove every box in 1..labels.size { labels[box - 1].end.place == labels[box].start.place } by {
    one_border_at(
      books,
      packing[box],
      present[box - 1].end,
      present[box].start,
      labels[box - 1].end,
      labels[box].start,
    )
  }

  changes_at_most(shelf, packing, present, labels, present.size)
}
