import ./call_number
import ./packing_list

fn divider(last: Str, first: Str) -> Text {
  boundary_text(boundary(call_number.parse(last), call_number.parse(first)))
}

test "a boundary stops as soon as it tells two books apart" {
  expect divider("910 B3", "J 599.63 M42") == "J"
  expect divider("J 910 B3", "REF 030 W6") == "REF"
  expect divider("J 599.63 M42", "J 612.8 K5") == "J 612"
  expect divider("J 599.5 M42", "J 599.638 K5") == "J 599.6"
  expect divider("599.63 K5", "599.63 M42 v.2") == "599.63 M"
  expect divider("599.63 M419", "599.63 M425 v.2") == "599.63 M42"
  expect divider("599.63 M42 v.2", "599.63 M42 v.10") == "599.63 M42 v.10"
  expect divider("599.63 M42", "599.63 M42 v.0") == "599.63 M42 v.0"
}

test "a boundary never ends in a zero, which would tell nothing apart" {
  expect divider("599 Z9", "599.0051 A1") == "599.005"
  expect divider("599 M4", "599 M4023") == "599 M402"
}

test "a least part is printed if something follows it" {
  expect divider("000 A", "000 A v.1") == "000 A v.1"
  expect divider("J 000 A", "J 000 A12") == "J 000 A1"
}

// Few choices for each part, so that neighbors often share their first parts.
type Choice = Int where 0 <= it <= 2
data Parts { collection: Choice, class: Choice, decimals: Choice, mark: Choice, volume: Choice }

fn Parts.number(self) -> CallNumber {
  collection = ["", "J", "JF"][@collection]
  subject = ["000", "599", "600"][@class] + ["", ".05", ".051"][@decimals]
  call_number.parse(
    "{collection} {subject} {["A", "M4", "M405"][@mark]} {["", "v.2", "v.10"][@volume]}"
  )
}

// Reads a printed boundary as a packer would, by filling in what it leaves off.
fn read_boundary(text: Str) -> CallNumber {
  call_number.parse(text) catch _ {
    call_number.parse("{text} A") catch _ { call_number.parse("{text} 000 A") }
  }
}

fn fits_printed(number: CallNumber, label: Str) -> Bool {
  label.split_text(", ").all(limit => match limit.cut(' ') {
    ("from", some(start)) => read_boundary(start) <= number
    ("before", some(end)) => number < read_boundary(end)
    else => limit == "all call numbers"
  })
}

test "each call number fits exactly one printed label" (
  books: List<(Parts, Bool)>,
  stranger: Parts,
) {
  var numbers = books.map(((parts, starts_box)) => (parts.number(), starts_box)).sorted()
  numbers.dedup_by(((number, _)) => number)

  var list = "[First]\n000 A\n"
  for at, (number, starts_box) in numbers {
    if starts_box and "{number}" != "000 A" { list.add("[Box {at}]\n") }
    list.add("{number}\n")
  }

  boxes = packing_list.parse(list)
  printed = labels(boxes).map(label => "{label}")
  expect printed.count(label => fits_printed(stranger.number(), label)) == 1
  for at, box in boxes {
    for book in box.books {
      expect printed.filter(label => fits_printed(book.number, label)) == [printed[at]]
    }
  }
}
