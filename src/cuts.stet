// Chooses where to cut a shelf of sorted books, so that each box gets a stretch of them that it can
// hold. A packing is a list of cuts, where box k gets the books from `cuts[k]` up to `cuts[k + 1]`.
//
// Each box earns a score for its stretch, and the best packing has the highest total. Working back
// from the last box, we find the best total for each place where a box could start.
part proofs/cuts

// The books that fit a box's present label.
pub data Stretch { start: Size, end: Size, is_spare: Bool }

// `home` is the box that a book is listed in. `is_copy` says that it's a copy of the book before
// it.
pub data Spot { home: Int?, is_copy: Bool }

pub data Shelf { spots: List<Spot>, boxes: List<Stretch>, capacity: Int }
  where capacity >= 1, every box in boxes { box.start <= box.end <= spots.size }

fn Shelf.can_cut(self, at: Size) -> Bool { at == @spots.size or not @spots[at].is_copy }

// A box scores one for each book that stays in it, and this for keeping its label. That outweighs
// all the books together.
fn Shelf.label_score(self) -> Int { @spots.size + 1 }

// Where a box that starts here has to end to keep its label. A spare keeps it by staying empty.
fn Stretch.end_to_keep_label(self, start: Size) -> Size? {
  if @is_spare { start } else if start == @start { @end } else { none }
}

pub spec fn keeps_label(box: Stretch, start: Int, end: Int) -> Bool {
  if box.is_spare { start == end } else { start == box.start and end == box.end }
}

// The books fit, the first isn't parted from a copy, and a box whose label changes isn't empty.
pub spec fn may_hold(shelf: Shelf, box: Int, start: Int, end: Int) -> Bool {
  0 <= box < shelf.boxes.size
    and 0 <= start <= end <= shelf.spots.size
    and end - start <= shelf.capacity
    and (start == shelf.spots.size or not shelf.spots[start].is_copy)
    and (start < end or keeps_label(shelf.boxes[box], start, end))
}

pub spec fn is_packing(shelf: Shelf, cuts: [Int]) -> Bool {
  cuts.size == shelf.boxes.size + 1
    and cuts[0] == 0
    and cuts[shelf.boxes.size] == shelf.spots.size
    and every box in 0..shelf.boxes.size { may_hold(shelf, box, cuts[box], cuts[box + 1]) }
}

// How many of the first `count` boxes keep their labels.
pub spec fn labels_kept(shelf: Shelf, cuts: [Int], count: Int) -> Int {
  if count <= 0 or count > shelf.boxes.size or count >= cuts.size { return 0 }
  labels_kept(shelf, cuts, count - 1)
    + if keeps_label(shelf.boxes[count - 1], cuts[count - 1], cuts[count]) { 1 } else { 0 }
}

// How many books stay in the first `count` boxes.
pub spec fn books_kept(shelf: Shelf, cuts: [Int], count: Int) -> Int {
  if count <= 0 or count >= cuts.size { return 0 }
  books_kept(shelf, cuts, count - 1) + staying_in(shelf, count - 1, cuts[count - 1], cuts[count])
}

pub spec fn staying_in(shelf: Shelf, box: Int, start: Int, end: Int) -> Int {
  if not (0 <= start <= end <= shelf.spots.size) { return 0 }
  shelf.spots[start..end].count(spot => spot.home == box)
}

// The order in which packings are preferred.
pub spec fn is_as_good(shelf: Shelf, cuts: [Int], other: [Int]) -> Bool {
  count = shelf.boxes.size
  if labels_kept(shelf, cuts, count) != labels_kept(shelf, other, count) {
    labels_kept(shelf, cuts, count) > labels_kept(shelf, other, count)
  } else if books_kept(shelf, cuts, count) != books_kept(shelf, other, count) {
    books_kept(shelf, cuts, count) > books_kept(shelf, other, count)
  } else {
    fills_sooner(cuts, other)
  }
}

// At the first cut that differs, if any does, `cuts` has the later one.
pub spec fn fills_sooner(cuts: [Int], other: [Int]) -> Bool {
  cuts.size == other.size and every at in 0..cuts.size {
    if cuts[..at] == other[..at] { cuts[at] >= other[at] }
  }
}

// The total where the books can't be packed. Every real total is higher.
const no_packing = -1

// Returns the packing that changes the fewest labels, then takes the fewest books from their homes,
// and then has the most books in its first boxes. Returns none if no packing is allowed.
pub fn best(shelf: Shelf) -> List<Int>? {
  claim if result is some(cuts) { is_packing(shelf, cuts) }
  claim every other: List<Int> {
    if is_packing(shelf, other) { result is some(cuts) and is_as_good(shelf, cuts, other) }
  }

  totals = best_totals(shelf)
  if totals[0][0] == no_packing {
    prove every other: List<Int> { not is_packing(shelf, other) } by {
      if is_packing(shelf, other) { none_is_higher(shelf, totals, other, 0) }
    }

    return none
  }

  var cuts: List<Int> = [0]
  for box in 0..shelf.boxes.size {
    invariant cuts.size == box + 1 and cuts[0] == 0
    invariant 0 <= cuts[box] <= shelf.spots.size and totals[box][cuts[box]] != no_packing
    invariant every done in 0..box {
      is_last_end(
        shelf,
        done,
        cuts[done],
        cuts[done + 1],
        totals[done][cuts[done]],
        totals[done + 1],
      )
    }

    start = cuts[box]
    cuts.push(last_end(shelf, box, start, totals[box][start], totals[box + 1]))
  }

  prove is_packing(shelf, cuts)
  prove every other: List<Int> {
    if is_packing(shelf, other) { is_as_good(shelf, cuts, other) }
  } by {
    last_ends_are_best(shelf, totals, cuts, other)
  }

  cuts
}

// `result[box][start]` is the best total for packing the books from `start` on into the boxes from
// `box` on.
fn best_totals(shelf: Shelf) -> List<List<Int>> {
  claim are_totals(shelf, result, 0)

  size = shelf.spots.size
  var totals = List.filled(shelf.boxes.size, List<Int>())
  totals.push(List.filled_by(size + 1, start => if start == size { 0 } else { no_packing }))
  for box in reverse 0..shelf.boxes.size {
    invariant are_totals(shelf, totals, box)

    totals[box] = totals_from(shelf, box, totals[box + 1])
  }

  totals
}

// `later` has the best totals for the boxes after this one.
fn totals_from(shelf: Shelf, box: Size, later: [Int]) -> List<Int> {
  proved require box < shelf.boxes.size, is_row(shelf, later)
  claim follows_from(shelf, box, result, later)

  // Counting the books that stay from the start of the shelf makes the best end for one start the
  // highest of `by_end` within its reach.
  staying = staying_before(shelf, box)
  by_end = List.filled_by(later.size, end => if later[end] == no_packing {
    no_packing
  } else {
    staying[end] + later[end]
  })

  highest = highest_within(by_end, shelf.capacity)

  var totals = List<Int>()
  for start in 0..later.size {
    invariant totals.size == start
    invariant every done, total in totals { is_best_total(shelf, box, done, total, later) }

    // A box that gets a new label has to get a book too.
    var best = if start < shelf.spots.size { highest[start + 1] } else { no_packing }
    if shelf.boxes[box].end_to_keep_label(start) is some(end)
        and end - start <= shelf.capacity
        and by_end[end] != no_packing {
      best = max(best, by_end[end] + shelf.label_score())
    }

    total = if best != no_packing and shelf.can_cut(start) {
      best - staying[start]
    } else {
      no_packing
    }

    totals.push(total)
  }

  totals
}

// Returns the last place where the box can end, if it and the boxes after it are to score `total`.
fn last_end(shelf: Shelf, box: Size, start: Size, total: Int, later: [Int]) -> Size {
  proved require is_row(shelf, later), total != no_packing
  proved require is_best_total(shelf, box, start, total, later)
  claim is_last_end(shelf, box, start, result, total, later)

  staying = staying_before(shelf, box)
  furthest = start + min(shelf.capacity, shelf.spots.size - start)
  for end in reverse start..furthest + 1 {
    is_kept = shelf.boxes[box].end_to_keep_label(start) == end
    earned = staying[end] - staying[start] + if is_kept { shelf.label_score() } else { 0 }
    if later[end] != no_packing and earned + later[end] == total { return end }
  }

  prove false  // The search always succeeds.
  panic("a best total comes from some end")
}

// For each place on the shelf, the number of books before it that are listed in this box.
fn staying_before(shelf: Shelf, box: Size) -> List<Int> {
  claim result.size == shelf.spots.size + 1
  claim every at, count in result { count == staying_in(shelf, box, 0, at) }

  var counts: List<Int> = [0]
  for at, spot in shelf.spots {
    counts.push(counts[at] + if spot.home == box { 1 } else { 0 })
  }

  counts
}

// For each position, the highest of the `width` values that begin there. Each pass doubles the
// width that's covered, so large boxes take little longer than small ones.
fn highest_within(values: [Int], width: Int) -> List<Int> {
  proved require width >= 1
  claim result.size == values.size
  claim every at, value in result { is_highest(value, values, at, at + width) }

  var highest = copy values, covered = 1
  while covered < min(width, values.size) {
    // Two stretches of this width, `step` apart, leave no gap between them.
    invariant every at, value in highest { is_highest(value, values, at, at + covered) }

    step = min(covered, width - covered)
    for at in 0..values.size - step { highest[at] = max(highest[at], highest[at + step]) }

    covered += step
  }

  highest
}
