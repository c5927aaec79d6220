// Chooses where to cut a shelf of sorted books, so that each box gets a stretch of them that it can
// hold. A packing is a list of cuts, where box k gets the books from `cuts[k]` up to `cuts[k + 1]`.
//
// Each box earns a score for its stretch, and the best packing has the highest total. Working back
// from the last box, we find the best total for each place where a box could start.

// The books that fit a box's present label.
pub data Stretch { start: Size, end: Size, is_spare: Bool }

// `home` is the box that a book is listed in. `is_copy` says that it's a copy of the book before
// it.
pub data Spot { home: Int?, is_copy: Bool }

pub data Shelf { spots: List<Spot>, boxes: List<Stretch>, capacity: Int }
  where capacity >= 1, every box in boxes { box.start <= box.end <= spots.size }

fn Shelf.can_cut(self, at: Size) -> Bool { at == @spots.size or not @spots[at].is_copy }

// A box scores one for each book that stays in it, and this for keeping its label. That outweighs
// all the books together.
fn Shelf.label_score(self) -> Int { @spots.size + 1 }

// Where a box that starts here has to end to keep its label. A spare keeps it by staying empty.
fn Stretch.end_to_keep_label(self, start: Size) -> Size? {
  if @is_spare { start } else if start == @start { @end } else { none }
}

// The total where the books can't be packed. Every real total is higher.
const no_packing = -1

// Returns the packing that changes the fewest labels, then takes the fewest books from their homes,
// and then has the most books in its first boxes. Returns none if no packing is allowed.
pub fn best(shelf: Shelf) -> List<Int>? {
  totals = best_totals(shelf)
  if totals[0][0] == no_packing { return none }

  var cuts: List<Int> = [0]
  for box in 0..shelf.boxes.size {
    start = cuts[box]
    cuts.push(last_end(shelf, box, start, totals[box][start], totals[box + 1]))
  }

  cuts
}

// `result[box][start]` is the best total for packing the books from `start` on into the boxes from
// `box` on.
fn best_totals(shelf: Shelf) -> List<List<Int>> {
  size = shelf.spots.size
  var totals = List.filled(shelf.boxes.size, List<Int>())
  totals.push(List.filled_by(size + 1, start => if start == size { 0 } else { no_packing }))
  for box in reverse 0..shelf.boxes.size { totals[box] = totals_from(shelf, box, totals[box + 1]) }
  totals
}

// `later` has the best totals for the boxes after this one.
fn totals_from(shelf: Shelf, box: Size, later: [Int]) -> List<Int> {
  // Counting the books that stay from the start of the shelf makes the best end for one start the
  // highest of `by_end` within its reach.
  staying = staying_before(shelf, box)
  by_end = List.filled_by(later.size, end => if later[end] == no_packing {
    no_packing
  } else {
    staying[end] + later[end]
  })

  highest = highest_within(by_end, shelf.capacity)

  List.filled_by(later.size, start => {
    // A box that gets a new label has to get a book too.
    var total = if start < shelf.spots.size { highest[start + 1] } else { no_packing }
    if shelf.boxes[box].end_to_keep_label(start) is some(end)
        and end - start <= shelf.capacity
        and by_end[end] != no_packing {
      total = max(total, by_end[end] + shelf.label_score())
    }

    if total != no_packing and shelf.can_cut(start) { total - staying[start] } else { no_packing }
  })
}

// Returns the last place where the box can end, if it and the boxes after it are to score `total`.
fn last_end(shelf: Shelf, box: Size, start: Size, total: Int, later: [Int]) -> Size {
  staying = staying_before(shelf, box)
  furthest = start + min(shelf.capacity, shelf.spots.size - start)
  for end in reverse start..furthest + 1 {
    keeps_label = shelf.boxes[box].end_to_keep_label(start) == end
    score = staying[end] - staying[start] + if keeps_label { shelf.label_score() } else { 0 }
    if later[end] != no_packing and score + later[end] == total { return end }
  }

  panic("a best total comes from some end")
}

// For each place on the shelf, the number of books before it that are listed in this box.
fn staying_before(shelf: Shelf, box: Size) -> List<Int> {
  var counts: List<Int> = [0]
  for at, spot in shelf.spots {
    counts.push(counts[at] + if spot.home == box { 1 } else { 0 })
  }

  counts
}

// For each position, the highest of the `width` values that begin there. Each pass doubles the
// width that's covered, so large boxes take little longer than small ones.
fn highest_within(values: [Int], width: Int) -> List<Int> {
  var highest = copy values, covered = 1
  while covered < min(width, values.size) {
    step = min(covered, width - covered)
    for at in 0..values.size - step { highest[at] = max(highest[at], highest[at + step]) }
    covered += step
  }

  highest
}
