import ./box_labels
import ./packing_list { Refusal }

test "a name with both mistakes is a book in a heading, and a bad name in LABELS" {
  name = each("599 M4 | [Mwangi", "599 M4 | Mwangi]")
  expect packing_list.parse("[{name}{each("]", "")}") fails Refusal {
    line_number: 1,
    reason: Mistake.like_a_book.message,
  }

  expect box_labels.parse("{name}: all call numbers") fails Refusal {
    line_number: 1,
    reason: Mistake.bad_label.message,
  }
}
