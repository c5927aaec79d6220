// Why the best totals are best, and why following them gives the packing that's preferred.
part of cuts

// `end` may be past the last value.
spec fn is_highest(highest: Int, values: [Int], start: Int, end: Int) -> Bool {
  start >= 0
    and (every at in start..min(end, values.size) { values[at] <= highest })
    and any at in start..min(end, values.size) { values[at] == highest }
}

spec fn score(shelf: Shelf, box: Int, start: Int, end: Int) -> Int {
  is_kept = shelf.boxes.get(box) is some(stretch) and keeps_label(stretch, start, end)
  staying_in(shelf, box, start, end) + if is_kept { shelf.spots.size + 1 } else { 0 }
}

// A total for each place on the shelf.
spec fn is_row(shelf: Shelf, row: [Int]) -> Bool {
  row.size == shelf.spots.size + 1 and every total in row { total >= no_packing }
}

// True if the box can end at `end`, and the later boxes can take the rest.
spec fn can_end(shelf: Shelf, box: Int, start: Int, end: Int, later: [Int]) -> Bool {
  may_hold(shelf, box, start, end) and end < later.size and later[end] != no_packing
}

spec fn reaches(shelf: Shelf, box: Int, start: Int, end: Int, total: Int, later: [Int]) -> Bool {
  can_end(shelf, box, start, end, later) and score(shelf, box, start, end) + later[end] == total
}

spec fn is_best_total(shelf: Shelf, box: Int, start: Int, total: Int, later: [Int]) -> Bool {
  total >= no_packing
    and (every end in 0..later.size {
      if can_end(shelf, box, start, end, later) {
        score(shelf, box, start, end) + later[end] <= total
      }
    })
    and (total == no_packing
      or any end in 0..later.size { reaches(shelf, box, start, end, total, later) })
}

spec fn follows_from(shelf: Shelf, box: Int, row: [Int], later: [Int]) -> Bool {
  is_row(shelf, row)
    and every start, total in row { is_best_total(shelf, box, start, total, later) }
}

// True if the rows for the boxes from `first` on are right.
spec fn are_totals(shelf: Shelf, totals: [List<Int>], first: Int) -> Bool {
  count = shelf.boxes.size
  first >= 0
    and totals.size == count + 1
    and is_row(shelf, totals[count])
    and (every start, total in totals[count] {
      total == if start == shelf.spots.size { 0 } else { no_packing }
    })
    and every box in first..count { follows_from(shelf, box, totals[box], totals[box + 1]) }
}

spec fn is_last_end(
  shelf: Shelf,
  box: Int,
  start: Int,
  end: Int,
  total: Int,
  later: [Int],
) -> Bool {
  reaches(shelf, box, start, end, total, later)
    and every other in end + 1..later.size { not reaches(shelf, box, start, other, total, later) }
}

spec fn takes_last_ends(shelf: Shelf, totals: [List<Int>], cuts: [Int]) -> Bool {
  are_totals(shelf, totals, 0) and is_packing(shelf, cuts) and every box in 0..shelf.boxes.size {
    is_last_end(shelf, box, cuts[box], cuts[box + 1], totals[box][cuts[box]], totals[box + 1])
  }
}

// The total of the first `count` boxes.
spec fn earned_by(shelf: Shelf, cuts: [Int], count: Int) -> Int {
  if count <= 0 or count >= cuts.size { return 0 }
  earned_by(shelf, cuts, count - 1) + score(shelf, count - 1, cuts[count - 1], cuts[count])
}

proof fn none_is_higher(shelf: Shelf, totals: [List<Int>], cuts: [Int], box: Int) {
  require are_totals(shelf, totals, 0), is_packing(shelf, cuts), 0 <= box <= shelf.boxes.size
  claim 0
    <= earned_by(shelf, cuts, shelf.boxes.size) - earned_by(shelf, cuts, box)
    <= totals[box][cuts[box]]
  decreases shelf.boxes.size - box

  if box < shelf.boxes.size { none_is_higher(shelf, totals, cuts, box + 1) }
}

proof fn earns_the_total(shelf: Shelf, totals: [List<Int>], cuts: [Int], box: Int) {
  require takes_last_ends(shelf, totals, cuts), 0 <= box <= shelf.boxes.size
  claim earned_by(shelf, cuts, box) + totals[box][cuts[box]] == totals[0][0]

  if box > 0 { earns_the_total(shelf, totals, cuts, box - 1) }
}

// The books that stay never add up to one label's score.
proof fn labels_outweigh_books(shelf: Shelf, cuts: [Int], count: Int) {
  require is_packing(shelf, cuts), 0 <= count <= shelf.boxes.size
  claim earned_by(shelf, cuts, count)
    == labels_kept(shelf, cuts, count) * (shelf.spots.size + 1) + books_kept(shelf, cuts, count)
  claim 0 <= books_kept(shelf, cuts, count) <= cuts[count] <= shelf.spots.size

  if count > 0 { labels_outweigh_books(shelf, cuts, count - 1) }
}

proof fn same_cuts_earn_the_same(shelf: Shelf, cuts: [Int], other: [Int], count: Int) {
  require 0 <= count < cuts.size, cuts.size == other.size
  require every at in 0..count + 1 { cuts[at] == other[at] }
  claim earned_by(shelf, cuts, count) == earned_by(shelf, other, count)

  if count > 0 { same_cuts_earn_the_same(shelf, cuts, other, count - 1) }
}

// Another packing with the best total reaches it at every box, so it can't end one later.
proof fn ends_no_later(shelf: Shelf, totals: [List<Int>], cuts: [Int], other: [Int], box: Int) {
  require takes_last_ends(shelf, totals, cuts),
    is_packing(shelf, other),
    0 <= box < shelf.boxes.size
  require earned_by(shelf, other, shelf.boxes.size) == totals[0][0]
  require every at in 0..box + 1 { cuts[at] == other[at] }
  claim cuts[box + 1] >= other[box + 1]

  same_cuts_earn_the_same(shelf, cuts, other, box)
  earns_the_total(shelf, totals, cuts, box)
  none_is_higher(shelf, totals, other, box + 1)
  prove is_best_total(shelf, box, cuts[box], totals[box][cuts[box]], totals[box + 1])
}

proof fn last_ends_are_best(shelf: Shelf, totals: [List<Int>], cuts: [Int], other: [Int]) {
  require takes_last_ends(shelf, totals, cuts), is_packing(shelf, other)
  claim is_as_good(shelf, cuts, other)

  count = shelf.boxes.size
  earns_the_total(shelf, totals, cuts, count)
  none_is_higher(shelf, totals, other, 0)
  labels_outweigh_books(shelf, cuts, count)
  labels_outweigh_books(shelf, other, count)
  if earned_by(shelf, other, count) == totals[0][0] {
    prove every at in 1..cuts.size {
      if cuts[..at] == other[..at] { cuts[at] >= other[at] }
    } by {
      ends_no_later(shelf, totals, cuts, other, at - 1)
    }
  }
}
