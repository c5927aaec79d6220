// Puts each book in the box whose label it fits, and shifts the labels' borders if a box is too
// full.
part proofs/repacking

import ./box_labels { Border, BoxLabel, Place, are_joined, fits, is_below }
import ./cuts { Shelf, Spot, Stretch }
import ./packing_list { Book, BookBox, all_books, book_lines, is_printable }
import ./sorting { Capacity }
import ./typing

// A book, and where it's listed. `home` is the position of that box's label, or none for a pile.
// `source` is the name of the box or the pile.
pub data Listing { book: Book, home: Int?, source: Text }

// Returns all the books, in the list's order.
pub fn listings(listed: [BookBox], labels: [BoxLabel]) -> List<Listing> {
  var homes = Map<Text, Int>()
  for at, label in labels { homes[typing.normalize(label.name)] = at }

  listed.flat_map(box => {
    home = homes.get(typing.normalize(box.title()))
    source = if home is some(at) { labels[at].name } else { box.title() }
    box.books.map(book => Listing { book, home, source })
  })
}

pub data TooFewBoxes { needed: Int, labeled: Int }

// Returns the labels after the repacking. They settle all of it, since each book goes to the box
// whose label it fits.
pub fn relabel(listed: [BookBox], labels: [BoxLabel], per_box: Capacity?) -> List<BoxLabel> {
  capacity = per_box else return labels
  sorted = listings(listed, labels).sorted_by(listing => listing.book.number)
  books = sorted.map(listing => listing.book)
  boxes = labels.map(label => Stretch {
    start: count_before(books, label.start.place),
    end: count_before(books, label.end.place),
    is_spare: label.is_spare(),
  })

  if boxes.all(box => box.end - box.start <= capacity) { return labels }

  spots = List.filled_by(books.size, at => Spot {
    home: sorted[at].home,
    is_copy: at > 0 and books[at - 1].number == books[at].number,
  })

  // New boxes are as few as they can be, and filling them refuses a book with too many copies.
  packing = cuts.best(Shelf { spots, boxes, capacity })
    else fail TooFewBoxes { needed: sorting.repack(listed, capacity).size, labeled: labels.size }

  List.filled_by(labels.size, box => BoxLabel {
    name: labels[box].name,
    start: border_at(books, packing[box], labels[box].start),
    end: border_at(books, packing[box + 1], labels[box].end),
  })
}

// Returns a border with `cut` of these sorted books before it, which is the present one if that
// does.
fn border_at(books: [Book], cut: Int, present: Border) -> Border {
  proved require is_sorted(books)

  if count_before(books, present.place) == cut { return present }
  box_labels.border_between(books[cut - 1].number, books[cut].number)
}

// Returns the list with every labeled box, and no piles.
pub fn sort_list(listed: [BookBox], labels: [BoxLabel]) -> Text {
  // The books' lines that go out are the ones that were read, each just as many times.
  claim if are_joined(labels)
      and (every box in listed { is_printable(box) })
      and (every label in labels { not label.name.has('\n') }) {
    book_lines(result) == all_books(fill(listed, labels)).map(book => book.text)
      and is_permutation(book_lines(result), all_books(listed).map(book => book.text))
  }

  packing_list.format(fill(listed, labels))
}

// Each box is in shelf order, and copies keep the order that they had.
pub fn fill(listed: [BookBox], labels: [BoxLabel]) -> List<BookBox> {
  claim result.size == labels.size
  claim every at, box in result {
    box.name == labels[at].name and every book in box.books { fits(book.number, labels[at]) }
  }

  claim every at, box in result { box.books.size == held(all_books(listed), labels[at]) }
  claim if are_joined(labels) {
    is_permutation(all_books(result), all_books(listed))
      and sorting.is_in_shelf_order(all_books(result))
      and sorting.keeps_copies_in_order(all_books(result), all_books(listed))
  }

  books = listed.flat_map(box => box.books).sorted_by(book => book.number)
  var boxes = List<BookBox>()
  for at, label in labels {
    invariant boxes.size == at
    invariant every done, box in boxes {
      box.name == labels[done].name
        and box.books.size == held(all_books(listed), labels[done])
        and every book in box.books { fits(book.number, labels[done]) }
    }

    invariant if are_joined(labels) { all_books(boxes) == books[..cut_at(books, labels, at)] }

    start = count_before(books, label.start.place)
    end = count_before(books, label.end.place)
    proof holds_between(books, label)
    proof holds_the_same(books, all_books(listed), label)
    boxes.push(BookBox { name: label.name, books: books[start..end] })
  }

  boxes
}

// How many of the books fit the label.
pub spec fn held(books: [Book], label: BoxLabel) -> Int {
  books.count(book => fits(book.number, label))
}

// Returns how many of these sorted books come before the place.
fn count_before(books: [Book], place: Place) -> Size {
  proved require is_sorted(books)
  claim result == below(books, place) and divides(books, place, result)

  proof counts_those_below(books, place)
  books.partition_point(book => place.follows(book.number))
}
