type Width = Int where 1 <= it <= 12

test "each position gets the highest value within reach" (values: List<Int>, width: Width) {
  expect highest_within(values, width)
    == List.filled_by(values.size, at => values[at..].first_items(width).max() else panic("empty"))
}

// Each box is given as the number of books that fit its label, or none for a spare. The books are
// all listed in the boxes that they fit.
fn shelf_of(counts: [Int?], capacity: Int, copies: [Int] = []) -> Shelf {
  var spots = List<Spot>(), boxes = List<Stretch>()
  for home, count in counts {
    start = spots.size
    for _ in 0..(count else 0) { spots.push(Spot { home, is_copy: copies.has(spots.size) }) }
    boxes.push(Stretch { start, end: spots.size, is_spare: count is none })
  }

  Shelf { spots, boxes, capacity }
}

test "no cut moves while every box has room" {
  expect best(shelf_of([none, 2, 0, none, 1], each(2, Int.max_value()))) == [0, 0, 2, 2, 2, 3]
  expect best(shelf_of([0, 0], 1)) == [0, 0, 0]
}

test "extra books go the way that changes the fewest labels" {
  expect best(shelf_of([0, 2, 3, 1], 2)) == [0, 0, 2, 4, 6]
  expect best(shelf_of([1, 3, 2, 0], 2)) == [0, 2, 4, 6, 6]
}

test "extra books go to the nearest spare or empty box" {
  expect best(shelf_of([4, none, none, 1], 2)) == [0, 2, 4, 4, 5]
  expect best(shelf_of([1, 0, 3], 2)) == [0, 1, 2, 4]
}

test "fewer labels matter more than fewer books" {
  // One book could go right, through two boxes. Three copies go left instead.
  expect best(shelf_of([1, 5, 4, 1], 4, copies: [2, 3])) == [0, 4, 6, 10, 11]
}

test "fewer books matter more than a full first box" {
  expect best(shelf_of([1, 5, 1], 4, copies: [2, 3])) == [0, 1, 5, 7]
  expect best(shelf_of([1, 5, 1], 4)) == [0, 2, 6, 7]
}

test "there's no packing if copies leave too little room" {
  expect best(shelf_of([3, 1], 2, copies: [2])) is none
  expect best(shelf_of([3, 0], 2, copies: [1, 2])) is none
}
