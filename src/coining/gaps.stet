// Fills the gaps between the books on a shelf with marks for the new titles.
part of coining

// Returns a mark for each title, and goes through the shelf a gap at a time.
fn coin_on_shelf(
  titles: [NewTitle],
  offers_by_name: Map<Name, Mark>,
  shelf: [Shelved],
  take taken: Set<Mark>,
) -> List<Mark> {
  spec in_use = old taken
  proved require is_filed(shelf), are_new(titles, shelf)
  claim if fails {
    any title in titles { has_no_room(title.name, shelf) }
  }

  claim if succeeds {
    result.size == titles.size and are_coined(result, titles, shelf, in_use)
  }

  claim if succeeds { takes_offers(result, titles, offers_by_name, shelf, in_use) }

  // The borrowing comes first, so that no mark is coined that a later title could have borrowed.
  borrowed = borrow(titles, offers_by_name, shelf, edit taken)
  var coined = List<Mark>()
  while coined.size < titles.size {
    // The marks so far are right and are taken, and no title that's left is in one of their gaps.
    invariant coined.size <= titles.size and are_coined(coined, titles, shelf, in_use)
    invariant every mark: Mark {
      if in_use.has(mark) or borrowed.has(mark) or coined.has(mark) { taken.has(mark) }
    }

    invariant every done, mark in coined {
      if borrowed[done] is some(loan) { mark == loan } else { not borrowed.has(mark) }
    }

    invariant every done in 0..coined.size {
      every later in coined.size..titles.size {
        not are_neighbors(titles[done].name, titles[later].name, shelf)
      }
    }

    rest = titles[coined.size..]
    place = place_of(rest[0].name, shelf)
    count = if shelf.get(place) is some(next) {
      rest.partition_point(title => title.name < next.name)
    } else {
      rest.size
    }

    loans = borrowed[coined.size..coined.size + count]
    fresh = coin_in_gap(rest[..count], loans, shelf, place, taken)
    taken.extend(fresh)
    coined.extend(fresh)
  }

  coined
}

// Returns how many of the shelved books file before this name.
fn place_of(name: Name, shelf: [Shelved]) -> Size {
  claim result <= shelf.size
  claim if is_filed(shelf) {
    every at, book in shelf { (at < result) == (book.name < name) }
  }

  shelf.partition_point(book => book.name < name)
}

fn gap_at(place: Size, shelf: [Shelved]) -> Gap {
  Gap { low: shelf.get(place - 1)?.mark, high: shelf.get(place)?.mark }
}

// The titles are in alphabetical order, and `place` shelved books come before each of them.
fn coin_in_gap(
  titles: [NewTitle],
  borrowed: [Mark?],
  shelf: [Shelved],
  place: Size,
  taken: Set<Mark>,
) -> List<Mark> {
  proved require is_filed(shelf), place <= shelf.size, is_gap_for(titles, shelf, place)
  proved require borrowed.size == titles.size
  proved require marks.are_in_gap(borrowed, gap_at(place, shelf))
  claim if fails {
    any title in titles { has_no_room(title.name, shelf) }
  }

  claim if succeeds {
    result.size == titles.size and every at, mark in result {
      fits(titles[at].name, mark, shelf)
        and if borrowed[at] is some(loan) { mark == loan } else { not taken.has(mark) }
    }
  }

  claim if succeeds {
    every right in 0..result.size {
      every left in 0..right { result[left] < result[right] }
    }
  }

  gap = gap_at(place, shelf)
  wanted = titles.map(title => cutter.mark_for(title.name))
  if wanted.find_where(mark => not gap.has_room(mark.initial)) is some(at) {
    proof gap_has_neighbors(titles[at].name, shelf, place)
    fail no_room(titles[at], wanted[at], shelf.get(place - 1), shelf.get(place))
  }

  marks.coin_around(borrowed, wanted, gap, taken)
}
