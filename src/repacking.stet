// Repacks the boxes that already have labels. Each book goes in the box whose label it fits, and
// the borders shift if a box is too full.
part proofs/repacking

import ./borders { Border, Place, is_below }
import ./box_labels { BoxLabel, are_joined, fits, says_the_same }
import ./box_names
import ./cuts { Shelf, Spot, Stretch }
import ./packing_list { Book, BookBox, all_books, book_lines, is_printable }
import ./sorting { Capacity, is_sorted }

// The boxes and piles as they're listed, and the labels before and after. `sort`, `moves` and
// `ranges` each print one side of this.
pub data Repacking { listed: List<BookBox>, present: List<BoxLabel>, labels: List<BoxLabel> }

pub fn Repacking.new(
  take listed: List<BookBox>,
  take present: List<BoxLabel>,
  per_box: Capacity?,
) -> Repacking {
  labels = relabel(listed, present, per_box)
  Repacking { listed, present, labels }
}

// A book, and where it's listed. `home` is the position of that box's label, or none for a pile.
// `source` is the name of the box or the pile.
pub data Listing { book: Book, home: Int?, source: Text }

// Returns all the books, in the list's order.
pub fn listings(listed: [BookBox], labels: [BoxLabel]) -> List<Listing> {
  claim result.map(listing => listing.book) == all_books(listed)

  var homes = Map<Text, Int>()
  for at, label in labels { homes[box_names.key(label.name)] = at }

  listed.flat_map(box => {
    home = homes.get(box_names.key(box.title()))
    source = if home is some(at) { labels[at].name } else { box.title() }
    box.books.map(book => Listing { book, home, source })
  })
}

pub data TooFewBoxes { needed: Int, labeled: Int }

// Returns the labels after the repacking. They settle all of it, since each book goes to the box
// whose label it fits.
pub fn relabel(listed: [BookBox], labels: [BoxLabel], per_box: Capacity?) -> List<BoxLabel> {
  spec all = all_books(listed)
  claim if are_joined(labels) and per_box is some(capacity) {
    (if succeeds { is_allowed(all, labels, result, capacity) }) and every other: List<BoxLabel> {
      if is_allowed(all, labels, other, capacity) {
        succeeds and changes(labels, result, labels.size) <= changes(labels, other, labels.size)
      }
    }
  }

  // If every box has room, the labels stay just as they're written.
  claim if are_joined(labels)
      and (if per_box is some(capacity) {
        every label in labels { held(all, label) <= capacity }
      }) {
    succeeds and result == labels
  }

  capacity = per_box else return labels
  sorted = listings(listed, labels).sorted_by(listing => listing.book.number)
  books = sorted.map(listing => listing.book)
  proof permutation_map(sorted, listings(listed, labels), listing => listing.book)
  prove is_sorted(books) and is_permutation(books, all)

  shelf = shelf_for(books, sorted.map(listing => listing.home), labels, capacity)
  proof if are_joined(labels) { stretches_are_held(shelf, books, all, labels) }
  if shelf.boxes.all(box => box.end - box.start <= capacity) {
    prove every other: List<BoxLabel> {
      changes(labels, labels, labels.size) <= changes(labels, other, labels.size)
    } by {
      nothing_changes(labels, labels.size)
    }

    return labels
  }

  best = cuts.best(shelf)
  prove every other: List<BoxLabel> {
    if are_joined(labels) and is_allowed(all, labels, other, capacity) {
      best is some(packing)
        and labels.size - cuts.labels_kept(shelf, packing, labels.size)
          <= changes(labels, other, labels.size)
    }
  } by {
    is_a_packing(shelf, books, all, labels, other)
  }

  // New boxes are as few as they can be, and filling them refuses a book with too many copies.
  packing = best else fail TooFewBoxes {
    needed: sorting.fill_new_boxes(listed, capacity).size,
    labeled: labels.size,
  }

  relabeled = labels_for(books, labels, packing)
  proof if are_joined(labels) {
    stands_for_packing(shelf, books, all, labels, packing, relabeled)
  }

  relabeled
}

// True if `labels` are for the same boxes as `present`, give each call number one box, leave no box
// overfull, and leave none empty whose label changes.
pub spec fn is_allowed(
  books: [Book],
  present: [BoxLabel],
  labels: [BoxLabel],
  capacity: Int,
) -> Bool {
  labels.size == present.size and are_joined(labels) and every box, label in labels {
    label.name == present[box].name
      and held(books, label) <= capacity
      and (held(books, label) > 0 or says_the_same(label, present[box]))
  }
}

// How many of the first `count` labels change.
pub spec fn changes(present: [BoxLabel], labels: [BoxLabel], count: Int) -> Int {
  claim result >= 0

  if count <= 0 or count > present.size or count > labels.size { return 0 }
  changes(present, labels, count - 1)
    + if says_the_same(labels[count - 1], present[count - 1]) { 0 } else { 1 }
}

// `homes` has the home of each of these sorted books.
fn shelf_for(books: [Book], homes: [Int?], labels: [BoxLabel], capacity: Capacity) -> Shelf {
  proved require is_sorted(books)
  claim describes(result, books, labels) and result.capacity == capacity

  Shelf {
    spots: List.filled_by(books.size, at => Spot {
      home: homes[at],
      is_copy: at > 0 and books[at - 1].number == books[at].number,
    }),
    boxes: labels.map(label => Stretch {
      start: count_before(books, label.start.place),
      end: count_before(books, label.end.place),
      is_spare: label.is_spare(),
    }),
    capacity,
  }
}

// Returns labels that divide these sorted books where the packing does.
fn labels_for(books: [Book], present: [BoxLabel], packing: [Int]) -> List<BoxLabel> {
  proved require is_sorted(books), packing.size == present.size + 1
  claim are_labels_for(books, present, packing, result)

  var labels = List<BoxLabel>()
  for box, label in present {
    start = border_at(books, packing[box], label.start)
    end = border_at(books, packing[box + 1], label.end)
    labels.push(BoxLabel { name: label.name, start, end })
  }

  labels
}

// Returns a border with `cut` of these sorted books before it, which is the present one if that
// does.
fn border_at(books: [Book], cut: Int, present: Border) -> Border {
  proved require is_sorted(books)
  claim is_border_at(books, cut, present, result)

  if count_before(books, present.place) == cut { return present }

  border = borders.between(books[cut - 1].number, books[cut].number)
  proof counts_those_below(books, border.place)
  border
}

// Returns the list with every labeled box, and no piles.
pub fn repacked_list(listed: [BookBox], labels: [BoxLabel]) -> Text {
  // The books' lines that go out are the ones that were read, each just as many times.
  claim if are_joined(labels)
      and (every box in listed { is_printable(box) })
      and (every label in labels { not label.name.has('\n') }) {
    book_lines(result) == all_books(fill(listed, labels)).map(book => book.text)
      and is_permutation(book_lines(result), all_books(listed).map(book => book.text))
  }

  packing_list.format(fill(listed, labels))
}

// Each box is in shelf order, and copies keep the order that they had.
pub fn fill(listed: [BookBox], labels: [BoxLabel]) -> List<BookBox> {
  claim result.size == labels.size
  claim every at, box in result {
    box.name == labels[at].name and every book in box.books { fits(book.number, labels[at]) }
  }

  claim every at, box in result { box.books.size == held(all_books(listed), labels[at]) }
  claim if are_joined(labels) {
    is_permutation(all_books(result), all_books(listed))
      and sorting.is_in_shelf_order(all_books(result))
      and sorting.keeps_copies_in_order(all_books(result), all_books(listed))
  }

  books = listed.flat_map(box => box.books).sorted_by(book => book.number)
  var boxes = List<BookBox>()
  for at, label in labels {
    invariant boxes.size == at
    invariant every done, box in boxes {
      box.name == labels[done].name
        and box.books.size == held(all_books(listed), labels[done])
        and every book in box.books { fits(book.number, labels[done]) }
    }

    invariant if are_joined(labels) { all_books(boxes) == books[..cut_at(books, labels, at)] }

    start = count_before(books, label.start.place)
    end = count_before(books, label.end.place)
    proof holds_between(books, label)
    proof holds_the_same(books, all_books(listed), label)
    boxes.push(BookBox { name: label.name, books: books[start..end] })
  }

  boxes
}

// How many of the books fit the label.
pub spec fn held(books: [Book], label: BoxLabel) -> Int {
  books.count(book => fits(book.number, label))
}

// Returns how many of these sorted books come before the place.
fn count_before(books: [Book], place: Place) -> Size {
  proved require is_sorted(books)
  claim result == below(books, place) and divides(books, place, result)

  books.partition_point(book => place.follows(book.number))
}
