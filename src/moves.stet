// Finds the fewest books to move in a misordered box. The books that stay have to be in order
// already, so the best plan leaves as many of those as it can, and moves each other book once.
import ./call_number { CallNumber }

// Take out `book`, and put it right after the book `after`, or first in the box if that's none.
// Both are positions in the box as it was listed.
pub data Move { book: Int, after: Int? }

// The moves have to be made in this order, since a book may go after one that has just been moved.
pub fn plan(numbers: [CallNumber]) -> List<Move> {
  staying = Set.of(most_in_order(numbers))
  var moves = List<Move>(), after: Int? = none
  for book in numbers.sorted_indexes((a, b) => a < b) {
    if not staying.has(book) { moves.push(Move { book, after }) }
    after = book
  }

  moves
}

// True if the books at these positions can all stay where they are.
pub spec fn can_stay(numbers: [CallNumber], positions: [Int]) -> Bool {
  (every at in positions { 0 <= at < numbers.size })
    and every k in 1..positions.size { can_precede(numbers, positions[k - 1], positions[k]) }
}

spec fn can_precede(numbers: [CallNumber], first: Int, second: Int) -> Bool {
  0 <= first < second < numbers.size and numbers[first] <= numbers[second]
}

// Returns the positions of a longest nondecreasing subsequence, by patience sorting. Each book is
// dealt onto the first pile whose top book comes after it. No two books in a pile can both stay,
// and one from each pile can.
pub fn most_in_order(numbers: [CallNumber]) -> List<Int> {
  claim can_stay(numbers, result)
  claim every other: List<Int> {
    if can_stay(numbers, other) { other.size <= result.size }
  }

  // `previous` has, for each book, the top of the pile before its own when it was dealt.
  var tops = List<Int>(), previous = List<Int?>()
  spec var piles: List<Int> = []
  for at, number in numbers {
    invariant piles.size == at and previous.size == at
    invariant are_tops(numbers, piles, tops)
    invariant piles_rise(numbers, piles)
    invariant links_back(numbers, piles, previous)

    pile = tops.partition_point(top => numbers[top] <= number)
    previous.push(tops.get(pile - 1))
    if pile == tops.size { tops.push(at) } else { tops[pile] = at }
    spec piles = piles + [pile]
  }

  var staying = Deque<Int>(), next = tops.last()
  while next is some(at) {
    invariant can_stay(numbers, staying.items())
    invariant if next is some(book) {
      0 <= book < numbers.size
        and staying.size + piles[book] + 1 == tops.size
        and (staying.size == 0 or can_precede(numbers, book, staying[0]))
    } else {
      staying.size == tops.size
    }

    staying.push_front(at)
    next = previous[at]
  }

  prove every other: List<Int> {
    if can_stay(numbers, other) { other.size <= tops.size }
  } by {
    one_from_each_pile(numbers, piles, other, other.size - 1)
  }

  staying.into_list()
}

// The tops are in order, and each is the least book of its pile. `piles` has each book's pile.
spec fn are_tops(numbers: [CallNumber], piles: [Int], tops: [Int]) -> Bool {
  piles.size <= numbers.size
    and (every pile, top in tops { 0 <= top < piles.size and piles[top] == pile })
    and (every right in 0..tops.size {
      every left in 0..right { numbers[tops[left]] <= numbers[tops[right]] }
    })
    and every book, pile in piles {
      0 <= pile < tops.size and numbers[tops[pile]] <= numbers[book]
    }
}

// Of two books that can both stay, the second is in a later pile.
spec fn piles_rise(numbers: [CallNumber], piles: [Int]) -> Bool {
  every second in 0..piles.size {
    every first in 0..second {
      if can_precede(numbers, first, second) { piles[first] < piles[second] }
    }
  }
}

spec fn links_back(numbers: [CallNumber], piles: [Int], previous: [Int?]) -> Bool {
  previous.size == piles.size and every book, link in previous {
    if link is some(before) {
      can_precede(numbers, before, book) and piles[before] + 1 == piles[book]
    } else {
      piles[book] == 0
    }
  }
}

proof fn one_from_each_pile(numbers: [CallNumber], piles: [Int], staying: [Int], k: Int) {
  require piles.size == numbers.size, piles_rise(numbers, piles), can_stay(numbers, staying)
  require k < staying.size, every pile in piles { pile >= 0 }
  claim if k >= 0 { piles[staying[k]] >= k }

  if k > 0 { one_from_each_pile(numbers, piles, staying, k - 1) }
}
