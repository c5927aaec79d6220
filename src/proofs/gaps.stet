// Why each new mark is in the gap between its neighbors on a sorted shelf.
part of coining

// The books are in alphabetical order, and a title that has several marks has its lowest first.
spec fn is_filed(shelf: [Shelved]) -> Bool {
  every right in 0..shelf.size {
    every left in 0..right {
      shelf[left].name < shelf[right].name
        or (shelf[left].name == shelf[right].name and shelf[left].mark <= shelf[right].mark)
    }
  }
}

// The titles are in alphabetical order, with no repeats, and none is on the shelf yet.
spec fn are_new(titles: [NewTitle], shelf: [Shelved]) -> Bool {
  (every right in 0..titles.size {
    every left in 0..right { titles[left].name < titles[right].name }
  })
    and every title in titles {
      every book in shelf { book.name != title.name }
    }
}

spec fn are_neighbors(first: Name, second: Name, shelf: [Shelved]) -> Bool {
  first < second and every book in shelf { not (first < book.name < second) }
}

spec fn fits(name: Name, mark: Mark, shelf: [Shelved]) -> Bool {
  every book in shelf {
    (if are_neighbors(book.name, name, shelf) { book.mark < mark })
      and if are_neighbors(name, book.name, shelf) { mark < book.mark }
  }
}

// True if these are right as the marks of the first few titles.
spec fn are_coined(
  coined: [Mark],
  titles: [NewTitle],
  shelf: [Shelved],
  in_use: Set<Mark>,
) -> Bool {
  coined.size <= titles.size
    and (every at, mark in coined { not in_use.has(mark) and fits(titles[at].name, mark, shelf) })
    and every right in 0..coined.size {
      every left in 0..right {
        coined[left] != coined[right]
          and if are_neighbors(titles[left].name, titles[right].name, shelf) {
            coined[left] < coined[right]
          }
      }
    }
}

// The same, of just the marks that these titles borrow.
spec fn are_borrowed(
  borrowed: [Mark?],
  titles: [NewTitle],
  shelf: [Shelved],
  in_use: Set<Mark>,
) -> Bool {
  borrowed.size <= titles.size and every at, loan in borrowed {
    if loan is some(mark) { can_borrow(at, mark, borrowed, titles, shelf, in_use) }
  }
}

// True if the title at `at` could have this mark, given what those before it have borrowed.
spec fn can_borrow(
  at: Int,
  mark: Mark,
  borrowed: [Mark?],
  titles: [NewTitle],
  shelf: [Shelved],
  in_use: Set<Mark>,
) -> Bool {
  0 <= at < titles.size
    and at <= borrowed.size
    and not in_use.has(mark)
    and fits(titles[at].name, mark, shelf)
    and every left in 0..at {
      if borrowed[left] is some(earlier) {
        earlier != mark
          and if are_neighbors(titles[left].name, titles[at].name, shelf) { earlier < mark }
      }
    }
}

// True if these titles borrowed only what they were offered, and did so whenever they could.
spec fn follows_offers(
  borrowed: [Mark?],
  titles: [NewTitle],
  offers_by_name: Map<Name, Mark>,
  shelf: [Shelved],
  in_use: Set<Mark>,
) -> Bool {
  borrowed.size <= titles.size and every at, loan in borrowed {
    loan == offers_by_name.get(titles[at].name)
      or (loan is none
        and offers_by_name.get(titles[at].name) is some(offer)
        and not can_borrow(at, offer, borrowed, titles, shelf, in_use))
  }
}

// Each title has the mark that it was offered, or else a reason why it couldn't.
spec fn takes_offers(
  coined: [Mark],
  titles: [NewTitle],
  offers_by_name: Map<Name, Mark>,
  shelf: [Shelved],
  in_use: Set<Mark>,
) -> Bool {
  coined.size == titles.size and every at, title in titles {
    if offers_by_name.get(title.name) is some(offer) and coined[at] != offer {
      in_use.has(offer) or not fits(title.name, offer, shelf) or any left in 0..at {
        offers_by_name.get(titles[left].name) == coined[left]
          and (coined[left] == offer
            or (are_neighbors(titles[left].name, title.name, shelf) and offer < coined[left]))
      }
    }
  }
}

spec fn is_gap_for(titles: [NewTitle], shelf: [Shelved], place: Int) -> Bool {
  every title in titles {
    every at, book in shelf {
      if at < place { book.name < title.name } else { title.name < book.name }
    }
  }
}

spec fn has_no_room(name: Name, shelf: [Shelved]) -> Bool {
  every mark: Mark {
    if mark.initial == name.initial() and mark.digits != "" { not fits(name, mark, shelf) }
  }
}

proof fn gap_has_neighbors(name: Name, shelf: [Shelved], place: Int) {
  require is_filed(shelf), 0 <= place <= shelf.size
  require every at, book in shelf {
    if at < place { book.name < name } else { name < book.name }
  }

  claim if place > 0 { are_neighbors(shelf[place - 1].name, name, shelf) }
  claim if place < shelf.size { are_neighbors(name, shelf[place].name, shelf) }
}

proof fn fits_its_gap(name: Name, shelf: [Shelved], place: Size) {
  require is_filed(shelf), place <= shelf.size
  require every at, book in shelf {
    if at < place { book.name < name } else { name < book.name }
  }

  claim every mark: Mark {
    fits(name, mark, shelf) == marks.is_inside(mark, gap_at(place, shelf))
  }
}
