// Finds the fewest books to move in a misordered box. The books that stay have to be in order
// already, so the best plan leaves as many of those as it can, and moves each other book once.
part proofs/moves

import ./call_number { CallNumber }

// Take out `book`, and put it right after the book `after`, or first in the box if that's none.
// Both are positions in the box as it was listed.
pub data Move { book: Int, after: Int? }

// The moves have to be made in this order, since a book may go after one that has just been moved.
// The books at the positions in `arriving` aren't in the box yet, so each takes a move.
pub fn plan(numbers: [CallNumber], arriving: Set<Int> = Set()) -> List<Move> {
  claim puts_in_order(numbers, result) and brings_in(numbers.size, arriving, result)
  claim every other: List<Move> {
    if puts_in_order(numbers, other) and brings_in(numbers.size, arriving, other) {
      result.size <= other.size
    }
  }

  // Copies end up in the order that they were listed in, which is how `sort` prints them.
  claim keeps_copies_in_order(numbers, result)

  // Each move can be made, so none is one that `moved` ignores.
  claim every move in result { is_possible(move, numbers.size) }

  longest = most_in_order(numbers, arriving)
  staying = Set.of(longest)
  order = numbers.sorted_indexes((a, b) => a < b)
  proof staying_is_settled(numbers, longest)

  var moves = List<Move>(), after: Int? = none
  for at, book in order {
    invariant after == order.get(at - 1)
    invariant moves.size == order[..at].count(book => not longest.has(book))

    invariant every done in order[..at] { longest.has(done) or is_moved(done, moves) }
    invariant waits_for(arriving, moves)

    // The books that stay and those that have been dealt with are in order among themselves.
    invariant are_settled(numbers, rearranged(numbers.size, moves), longest + order[..at])

    if not staying.has(book) {
      proof move_settles(numbers, rearranged(numbers.size, moves), longest, order, at)
      moves.push(Move { book, after })
    }

    after = book
  }

  proof all_settled(numbers, moves, longest + order)
  proof the_rest_move(numbers, longest, order)
  prove every other: List<Move> {
    if puts_in_order(numbers, other) and brings_in(numbers.size, arriving, other) {
      moves.size <= other.size
    }
  } by {
    unmoved_can_stay(numbers, other)
  }

  moves
}

pub spec fn is_possible(move: Move, size: Int) -> Bool {
  0 <= move.book < size
    and if move.after is some(after) { 0 <= after < size and after != move.book }
}

// True if every arriving book is moved, and no book is put after one that has yet to arrive.
pub spec fn brings_in(size: Int, arriving: Set<Int>, moves: [Move]) -> Bool {
  (every book in 0..size {
    if arriving.has(book) { is_moved(book, moves) }
  }) and waits_for(arriving, moves)
}

pub spec fn waits_for(arriving: Set<Int>, moves: [Move]) -> Bool {
  every at, move in moves {
    if move.after is some(after) and arriving.has(after) { is_moved(after, moves[..at]) }
  }
}

pub spec fn is_moved(book: Int, moves: [Move]) -> Bool {
  any move in moves { move.book == book }
}

// The box after one move. Each book is given as its position in the box as it was listed.
pub spec fn moved(box: [Int], move: Move) -> [Int] {
  claim is_permutation(result, box) and result.size == box.size

  from = box.find_where(book => book == move.book) else return box
  rest = box.without(from)
  after = move.after else return [move.book] + rest
  at = rest.find_where(book => book == after) else return box
  rest[..at + 1] + [move.book] + rest[at + 1..]
}

// A box of `size` books after all these moves.
pub spec fn rearranged(size: Int, moves: [Move]) -> [Int] {
  claim is_permutation(result, range_list(0, size))
  claim every book in result { 0 <= book < size }

  last = moves.last() else return range_list(0, size)
  moved(rearranged(size, moves[..moves.size - 1]), last)
}

pub spec fn puts_in_order(numbers: [CallNumber], moves: [Move]) -> Bool {
  box = rearranged(numbers.size, moves)
  every right in 0..box.size {
    every left in 0..right { numbers[box[left]] <= numbers[box[right]] }
  }
}

pub spec fn keeps_copies_in_order(numbers: [CallNumber], moves: [Move]) -> Bool {
  box = rearranged(numbers.size, moves)
  every right in 0..box.size {
    every left in 0..right {
      if numbers[box[left]] == numbers[box[right]] { box[left] < box[right] }
    }
  }
}

// True if the books at these positions can all stay where they are.
pub spec fn can_stay(numbers: [CallNumber], positions: [Int]) -> Bool {
  (every at in positions { 0 <= at < numbers.size })
    and every k in 1..positions.size { can_precede(numbers, positions[k - 1], positions[k]) }
}

pub spec fn are_here(arriving: Set<Int>, positions: [Int]) -> Bool {
  every at in positions { not arriving.has(at) }
}

spec fn can_precede(numbers: [CallNumber], first: Int, second: Int) -> Bool {
  0 <= first < second < numbers.size and numbers[first] <= numbers[second]
}

// Returns the positions of a longest nondecreasing subsequence, by patience sorting. Each book is
// dealt onto the first pile whose top book comes after it. No two books in a pile can both stay,
// and one from each pile can. An arriving book can't stay, so it isn't dealt.
pub fn most_in_order(numbers: [CallNumber], arriving: Set<Int>) -> List<Int> {
  claim can_stay(numbers, result) and are_here(arriving, result)
  claim every other: List<Int> {
    if can_stay(numbers, other) and are_here(arriving, other) { other.size <= result.size }
  }

  // `previous` has, for each book, the top of the pile before its own when it was dealt.
  var tops = List<Int>(), previous = List<Int?>()
  spec var piles: List<Int> = []
  for at, number in numbers {
    invariant piles.size == at and previous.size == at
    invariant every book, pile in piles { (pile == not_dealt) == arriving.has(book) }
    invariant are_tops(numbers, piles, tops)
    invariant piles_rise(numbers, piles)
    invariant links_back(numbers, piles, previous)

    if arriving.has(at) {
      previous.push(none)
      spec piles = piles + [not_dealt]
      continue
    }

    pile = tops.partition_point(top => numbers[top] <= number)
    previous.push(tops.get(pile - 1))
    if pile == tops.size { tops.push(at) } else { tops[pile] = at }
    spec piles = piles + [pile]
  }

  var staying = Deque<Int>(), next = tops.last()
  while next is some(at) {
    invariant can_stay(numbers, staying.items()) and are_here(arriving, staying.items())
    invariant if next is some(book) {
      0 <= book < numbers.size
        and piles[book] != not_dealt
        and staying.size + piles[book] + 1 == tops.size
        and (staying.size == 0 or can_precede(numbers, book, staying[0]))
    } else {
      staying.size == tops.size
    }

    staying.push_front(at)
    next = previous[at]
  }

  prove every other: List<Int> {
    if can_stay(numbers, other) and are_here(arriving, other) { other.size <= tops.size }
  } by {
    one_from_each_pile(numbers, piles, other, other.size - 1)
  }

  staying.into_list()
}

const not_dealt = -1

// The tops are in order, and each is the least book of its pile. `piles` has each book's pile.
spec fn are_tops(numbers: [CallNumber], piles: [Int], tops: [Int]) -> Bool {
  piles.size <= numbers.size
    and (every pile, top in tops { 0 <= top < piles.size and piles[top] == pile })
    and (every right in 0..tops.size {
      every left in 0..right { numbers[tops[left]] <= numbers[tops[right]] }
    })
    and every book, pile in piles {
      pile == not_dealt or (0 <= pile < tops.size and numbers[tops[pile]] <= numbers[book])
    }
}

// Of two books that can both stay, the second is in a later pile.
spec fn piles_rise(numbers: [CallNumber], piles: [Int]) -> Bool {
  every second in 0..piles.size {
    every first in 0..second {
      if can_precede(numbers, first, second) and piles[second] != not_dealt {
        piles[first] < piles[second]
      }
    }
  }
}

spec fn links_back(numbers: [CallNumber], piles: [Int], previous: [Int?]) -> Bool {
  previous.size == piles.size and every book, link in previous {
    if link is some(before) {
      can_precede(numbers, before, book)
        and piles[before] != not_dealt
        and piles[before] + 1 == piles[book]
    } else {
      piles[book] == 0 or piles[book] == not_dealt
    }
  }
}

proof fn one_from_each_pile(numbers: [CallNumber], piles: [Int], staying: [Int], k: Int) {
  require piles.size == numbers.size, piles_rise(numbers, piles), can_stay(numbers, staying)
  require k < staying.size, every book in staying { piles[book] >= 0 }
  claim if k >= 0 { piles[staying[k]] >= k }

  if k > 0 { one_from_each_pile(numbers, piles, staying, k - 1) }
}
