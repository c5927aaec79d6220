// Why a plan works, and why no shorter one does.
part of moves

// The order that a plan aims for, in which copies stay as they were listed.
spec fn goes_before(numbers: [CallNumber], a: Int, b: Int) -> Bool {
  0 <= a < numbers.size
    and 0 <= b < numbers.size
    and (numbers[a] < numbers[b] or (numbers[a] == numbers[b] and a < b))
}

// True if these books are in that order among themselves, whatever is between them.
spec fn are_settled(numbers: [CallNumber], box: [Int], books: [Int]) -> Bool {
  every right in 0..box.size {
    every left in 0..right {
      if books.has(box[left]) and books.has(box[right]) {
        goes_before(numbers, box[left], box[right])
      }
    }
  }
}

spec fn is_goal(numbers: [CallNumber], order: [Int]) -> Bool {
  order.size == numbers.size
    and (every book in order { 0 <= book < numbers.size })
    and (every book in 0..numbers.size { order.has(book) })
    and every right in 0..order.size {
      every left in 0..right { goes_before(numbers, order[left], order[right]) }
    }
}

proof fn staying_rises(numbers: [CallNumber], staying: [Int]) {
  require can_stay(numbers, staying)
  claim every right in 0..staying.size {
    every left in 0..right { can_precede(numbers, staying[left], staying[right]) }
  }
}

proof fn staying_is_settled(numbers: [CallNumber], staying: [Int]) {
  require can_stay(numbers, staying)
  claim are_settled(numbers, range_list(0, numbers.size), staying)

  staying_rises(numbers, staying)
}

// Putting a book right after the one before it in the goal settles it too.
proof fn move_settles(numbers: [CallNumber], box: [Int], staying: [Int], order: [Int], at: Int) {
  require is_goal(numbers, order), 0 <= at < order.size, not staying.has(order[at])
  require is_permutation(box, range_list(0, numbers.size))
  require are_settled(numbers, box, staying + order[..at])
  claim are_settled(
    numbers,
    moved(box, Move { book: order[at], after: order.get(at - 1) }),
    staying + order[..at + 1],
  )

  holds_each_once(box, numbers.size)
  book = order[at]
  settled = staying + order[..at]
  prove not settled.has(book)
  if box.find_where(other => other == book) is some(from) {
    rest = box.without(from)
    prove not rest.has(book)
    prove are_settled(numbers, rest, settled)
    if at == 0 {
      prove every other in rest { goes_before(numbers, book, other) } by {
        nothing_before(numbers, order, other)
      }

      // The least book goes first.
      insertion_settles(numbers, rest, settled, book, 0)
    } else {
      after = order[at - 1]
      prove box.has(after)
      prove rest.has(after) and settled.has(after)
      prove every other in rest {
        if goes_before(numbers, after, other) { goes_before(numbers, book, other) }
      } by {
        nothing_between(numbers, order, at, other)
      }

      if rest.find_where(other => other == after) is some(place) {
        insertion_settles(numbers, rest, settled, book, place + 1)
      }
    }
  }
}

proof fn holds_each_once(box: [Int], size: Int) {
  require is_permutation(box, range_list(0, size))
  claim box.all_distinct(book => book)
  claim every book in box { 0 <= book < size }
  claim every book in 0..size { box.has(book) }
}

proof fn nothing_before(numbers: [CallNumber], order: [Int], other: Int) {
  require is_goal(numbers, order), 0 <= other < numbers.size
  claim other == order[0] or goes_before(numbers, order[0], other)
}

proof fn nothing_between(numbers: [CallNumber], order: [Int], at: Int, other: Int) {
  require is_goal(numbers, order), 0 < at < order.size
  claim if goes_before(numbers, order[at - 1], other) and other != order[at] {
    goes_before(numbers, order[at], other)
  }
}

proof fn insertion_settles(numbers: [CallNumber], box: [Int], settled: [Int], book: Int, at: Int) {
  require 0 <= at <= box.size, not box.has(book), are_settled(numbers, box, settled)
  require every left in 0..at {
    if settled.has(box[left]) { goes_before(numbers, box[left], book) }
  }

  require every right in at..box.size {
    if settled.has(box[right]) { goes_before(numbers, book, box[right]) }
  }

  claim are_settled(numbers, box[..at] + [book] + box[at..], settled + [book])
}

proof fn all_settled(numbers: [CallNumber], moves: [Move], settled: [Int]) {
  require are_settled(numbers, rearranged(numbers.size, moves), settled)
  require every book in 0..numbers.size { settled.has(book) }
  claim puts_in_order(numbers, moves) and keeps_copies_in_order(numbers, moves)
}

proof fn the_rest_move(numbers: [CallNumber], staying: [Int], order: [Int]) {
  require is_goal(numbers, order), can_stay(numbers, staying)
  claim order.count(book => not staying.has(book)) <= numbers.size - staying.size

  staying_rises(numbers, staying)
  pigeonhole(staying, book => book, order.filter(book => staying.has(book)))
}

// Books that no move names keep their order.
proof fn unmoved_keep_order(size: Int, moves: [Move], is_kept: fn(Int) -> Bool) {
  require every move in moves { not is_kept(move.book) }
  claim rearranged(size, moves).filter(is_kept) == range_list(0, size).filter(is_kept)

  if moves.last() is some(last) {
    unmoved_keep_order(size, moves[..moves.size - 1], is_kept)
    move_keeps_order(rearranged(size, moves[..moves.size - 1]), last, is_kept)
  }
}

proof fn move_keeps_order(box: [Int], move: Move, is_kept: fn(Int) -> Bool) {
  require not is_kept(move.book)
  claim moved(box, move).filter(is_kept) == box.filter(is_kept)

  if box.find_where(book => book == move.book) is some(from) {
    rest = box.without(from)

    // The filter sees neither where the book was nor where it goes.
    filter_skips(rest, from, move.book, is_kept)
    if move.after is some(after) and rest.find_where(book => book == after) is some(at) {
      filter_skips(rest, at + 1, move.book, is_kept)
    }
  }
}

proof fn filter_skips(box: [Int], at: Int, book: Int, is_kept: fn(Int) -> Bool) {
  require 0 <= at <= box.size, not is_kept(book)
  claim (box[..at] + [book] + box[at..]).filter(is_kept) == box.filter(is_kept)
}

spec fn unmoved(size: Int, moves: [Move]) -> [Int] {
  range_list(0, size).filter(book => not is_moved(book, moves))
}

proof fn unmoved_can_stay(numbers: [CallNumber], moves: [Move]) {
  require puts_in_order(numbers, moves)
  claim can_stay(numbers, unmoved(numbers.size, moves))
  claim unmoved(numbers.size, moves).size >= numbers.size - moves.size

  unmoved_keep_order(numbers.size, moves, book => not is_moved(book, moves))
  pigeonhole(
    range_list(0, numbers.size).filter(book => is_moved(book, moves)),
    book => book,
    moves.map(move => move.book),
  )
}
