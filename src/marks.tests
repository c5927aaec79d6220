fn mark(text: Str) -> Mark { Mark { initial: text[0], digits: text[1..] } }

fn gap(low: Str?, high: Str?) -> Gap { Gap { low: low.map(mark), high: high.map(mark) } }

fn coined(wanted: [Str], gap: Gap, taken: [Str] = []) -> Text {
  coin(wanted.map(mark), gap, Set.of(taken.map(mark))).map(new => "{new}").join(" ")
}

test "a title gets the mark that it wants, or one close by" {
  expect coined(["M42"], gap(none, none)) == "M42"
  expect coined(["M42"], gap("L9", "N1")) == "M42"
  expect coined(["M42"], gap("M42", none)) == "M46"
  expect coined(["M42"], gap(none, "M42")) == "M41"
  expect coined(["M42"], gap(none, none), taken: ["M42", "M46"]) == "M48"
}

test "a tight gap takes another digit" {
  expect coined(["M42"], gap("M42", "M43")) == "M425"
  expect coined(["M42"], gap("M4", "M401")) == "M4005"
  expect coined(["M42"], gap("M999", "N")) == "M9995"
  expect coined(["M42"], gap(none, "M01")) == "M005"
}

test "some gaps have no room" {
  expect not gap("M42", "M42").has_room('M')
  expect not gap("M5", "M4").has_room('M')
  expect not gap("L5", "M").has_room('M')
  expect not gap("N1", none).has_room('M')
  expect not gap(none, "L9").has_room('M')
}

test "a thousand titles in one gap get short marks" {
  marks = coin(List.filled(1000, mark("M42")), gap("M42", "M43"), Set())
  expect marks.all(new => new.digits.size <= 6)
}

test "a gap holds just the marks that are strictly between its ends" {
  expect gap("M4", "M5").holds(mark(each("M401", "M499")))
  expect not gap("M4", "M5").holds(mark(each("L45", "M39", "M4", "M5", "M51")))
  expect gap(none, none).holds(mark("A"))
}

test "titles that haven't borrowed a mark go around those that have" {
  borrowed: List<Mark?> = [none, mark("M2"), mark("M21"), none, mark("M3"), none, none]
  wanted = ["M35", "M35", "M39", "M55", "M66", "M85", "N48"].map(mark)
  marks = coin_around(borrowed, wanted[..], gap("M1", "N2"), Set())
  expect marks.map(new => "{new}").join(" ") == "M15 M2 M21 M25 M3 M85 N15"
}

test "if nothing is borrowed, the titles are coined as usual" (
  marks: List<Mark>,
  taken: Set<Mark>,
) {
  wanted = marks.sorted_by(new => new.initial)
  expect coin_around(List.filled(wanted.size, none), wanted, gap(none, none), taken)
    == coin(wanted, gap(none, none), taken)
}
