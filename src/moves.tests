import ./call_number

// Few numbers, so that a box often has copies.
type Class = Int where 100 <= it <= 105
type SmallBox = List<Class> where it.size <= 9

fn numbers_of(classes: [Int]) -> List<CallNumber> {
  classes.map(class => call_number.parse("{class} A1") catch _ { panic("a class has 3 digits") })
}

fn after_moves(classes: [Int], moves: [Move]) -> List<Int> {
  var box = List.filled_by(classes.size, at => at)
  for move in moves {
    box.retain(book => book != move.book)
    place = if move.after is some(after) {
      (box.find(after) else panic("no such book")) + 1
    } else {
      0
    }

    box.insert(place, move.book)
  }

  box.map(book => classes[book])
}

// Tries every choice of books to leave where they are.
fn fewest_moves(classes: [Int]) -> Int {
  var fewest = classes.size
  for choice in 0..1 << classes.size {
    var staying = List<Int>()
    for at, class in classes {
      if ((choice >> at) & 1) == 1 { staying.push(class) }
    }

    if staying.is_sorted() { fewest = min(fewest, classes.size - staying.size) }
  }

  fewest
}

test "the moves put a box in order" (classes: List<Class>) {
  expect after_moves(classes, plan(numbers_of(classes))) == classes.sorted()
}

test "no fewer moves would do" (classes: SmallBox) {
  expect plan(numbers_of(classes)).size == fewest_moves(classes)
}

test "one stray book is one move, however far it has strayed" {
  expect plan(numbers_of([900, 100, 200, 300])) == [Move { book: 0, after: 3 }]
  expect plan(numbers_of([200, 300, 900, 100])) == [Move { book: 3, after: none }]
}

test "copies of a call number are in order either way round" {
  expect plan(numbers_of([100, 200, 200, 200])).is_empty()
}

test "an arriving book is one move, even if it's listed in its place" {
  expect plan(numbers_of([100, 200, 300]), Set.of([1])) == [Move { book: 1, after: 0 }]
}

test "arriving books don't change which others stay" {
  expect plan(numbers_of([300, 400, 100, 110, 120]), Set.of([3, 4])).map(move => move.book)
    == [2, 3, 4]
}
