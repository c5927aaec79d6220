fn mark(text: Str) -> Mark { Mark { initial: text[0], digits: text[1..] } }

fn gap(low: Str?, high: Str?) -> Gap { Gap { low: low.map(mark), high: high.map(mark) } }

fn coined(wanted: [Str], gap: Gap, taken: [Str] = []) -> Text {
  coin(wanted.map(mark), gap, Set.of(taken.map(mark))).map(new => "{new}").join(" ")
}

test "a title gets the mark that it wants, or one close by" {
  expect coined(["M42"], gap(none, none)) == "M42"
  expect coined(["M42"], gap("L9", "N1")) == "M42"
  expect coined(["M42"], gap("M42", none)) == "M46"
  expect coined(["M42"], gap(none, "M42")) == "M41"
  expect coined(["M42"], gap(none, none), taken: ["M42", "M46"]) == "M48"
}

test "a tight gap takes another digit" {
  expect coined(["M42"], gap("M42", "M43")) == "M425"
  expect coined(["M42"], gap("M4", "M401")) == "M4005"
  expect coined(["M42"], gap("M999", "N")) == "M9995"
  expect coined(["M42"], gap(none, "M01")) == "M005"
}

test "some gaps have no room" {
  expect not gap("M42", "M42").has_room('M')
  expect not gap("M5", "M4").has_room('M')
  expect not gap("L5", "M").has_room('M')
  expect not gap("N1", none).has_room('M')
  expect not gap(none, "L9").has_room('M')
}

test "a thousand titles in one gap get short marks" {
  marks = coin(List.filled(1000, mark("M42")), gap("M42", "M43"), Set())
  expect marks.all(new => new.digits.size <= 6)
}
