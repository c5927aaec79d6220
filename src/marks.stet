// Chooses new author marks in the gap between two marks that are already on books.
import ./call_number { Initial, Mark }
import ./fraction { Fraction }

// The marks of the alphabetical neighbors. At either end of a subject, there's none on that side.
pub data Gap { low: Mark?, high: Mark? }

pub spec fn is_inside(mark: Mark, gap: Gap) -> Bool {
  (if gap.low is some(low) { low < mark } else { true })
    and if gap.high is some(high) { mark < high } else { true }
}

pub fn Gap.holds(self, mark: Mark) -> Bool {
  claim result == is_inside(mark, self)

  if @low is some(low) and mark <= low { return false }
  high = @high else return true
  mark < high
}

// True if the gap holds a mark with this initial. A bare letter is never coined, since nothing
// with that initial could then go before it.
pub fn Gap.has_room(self, initial: Initial) -> Bool {
  claim every mark: Mark {
    if mark.initial == initial and mark.digits != "" and is_inside(mark, self) { result }
  }

  if @low is some(low) and low.initial > initial { return false }
  high = @high else return true
  high > Mark { initial, digits: @low_digits(initial) }
}

fn Gap.low_digits(self, initial: Initial) -> Fraction {
  if @low is some(low) and low.initial == initial { low.digits } else { "" }
}

fn Gap.high_digits(self, initial: Initial) -> Fraction? {
  if @high is some(high) and high.initial == initial { high.digits } else { none }
}

// Coins a mark for each of the new titles in one gap. `wanted` has the marks that they'd get on an
// empty shelf, in the titles' alphabetical order.
pub fn coin(wanted: [Mark], gap: Gap, taken: Set<Mark>) -> List<Mark> {
  require every mark in wanted { gap.has_room(mark.initial) }
  require every at in 1..wanted.size { wanted[at - 1].initial <= wanted[at].initial }
  claim result.size == wanted.size
  claim every at, mark in result {
    mark.initial == wanted[at].initial and is_inside(mark, gap) and not taken.has(mark)
  }

  claim every right in 0..result.size {
    every left in 0..right { result[left] < result[right] }
  }

  if wanted.is_empty() { return [] }

  // Taking the titles from first to last would add a digit for every few of them.
  middle = wanted.size / 2
  mark = choose(wanted[middle], gap, taken)
  before = coin(wanted[..middle], Gap { ..gap, high: mark }, taken)
  after = coin(wanted[middle + 1..], Gap { ..gap, low: mark }, taken)
  before + [mark] + after
}

// The same, but a title that has borrowed a mark keeps it, and the others go around those.
pub fn coin_around(borrowed: [Mark?], wanted: [Mark], gap: Gap, taken: Set<Mark>) -> List<Mark> {
  proved require borrowed.size == wanted.size, are_in_gap(borrowed, gap)
  claim result.size == wanted.size and are_around(result, borrowed, gap, taken)

  var coined = List<Mark>(), rest = gap
  for at, loan in borrowed {
    // The titles up to the last borrower have their marks, and the others get the rest of the gap.
    invariant coined.size <= at and are_around(coined, borrowed, gap, taken)
    invariant every skipped in coined.size..at { borrowed[skipped] is none }
    invariant rest.high == gap.high and rest.low == (coined.last() else gap.low)
    invariant coined.is_empty() or borrowed[coined.size - 1] == coined.last()

    mark = loan else continue
    coined.extend(coin(wanted[coined.size..at], Gap { ..rest, high: mark }, taken))
    coined.push(mark)
    rest.low = mark
  }

  coined + coin(wanted[coined.size..], rest, taken)
}

// True if the marks that were borrowed are in order, and inside the gap.
pub spec fn are_in_gap(borrowed: [Mark?], gap: Gap) -> Bool {
  every right, loan in borrowed {
    if loan is some(mark) {
      is_inside(mark, gap) and every left in 0..right {
        if borrowed[left] is some(earlier) { earlier < mark }
      }
    }
  }
}

// True if these are right as the marks of the first few titles.
pub spec fn are_around(coined: [Mark], borrowed: [Mark?], gap: Gap, taken: Set<Mark>) -> Bool {
  coined.size <= borrowed.size and every right, mark in coined {
    is_inside(mark, gap)
      and (if borrowed[right] is some(loan) { mark == loan } else { not taken.has(mark) })
      and every left in 0..right { coined[left] < mark }
  }
}

fn choose(wanted: Mark, gap: Gap, taken: Set<Mark>) -> Mark {
  require gap.has_room(wanted.initial)
  claim result.initial == wanted.initial and result.digits != ""
  claim is_inside(result, gap) and not taken.has(result)

  high = gap.high_digits(wanted.initial)
  var digits = near(wanted.digits, gap.low_digits(wanted.initial), high)
  while taken.has(Mark { ..wanted, digits }) { digits = near(wanted.digits, digits, high) }
  Mark { ..wanted, digits }
}

const tenths: List<Fraction> = ["1", "2", "3", "4", "5", "6", "7", "8", "9"]

// Returns `wanted` if it's between `low` and `high`. Otherwise this stays in the tenth that's
// nearest to it, and leaves the rest of the gap for the names that belong there.
fn near(wanted: Fraction, low: Fraction, high: Fraction?) -> Fraction {
  require fraction.is_below(low, high)
  claim low < result and fraction.is_below(result, high)

  if wanted <= low {
    ceiling = tenths.first_where(tenth => low < tenth and fraction.is_below(tenth, high))
    fraction.between(low, ceiling else high)
  } else if fraction.is_below(wanted, high) {
    wanted
  } else {
    floor = tenths.last_where(tenth => low < tenth and fraction.is_below(tenth, high))
    fraction.between(floor else low, high)
  }
}
