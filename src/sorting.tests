import ./packing_list
import ./ranges

type Class = Int where 100 <= it <= 109
type SmallCapacity = Int where 1 <= it <= 8

test "new boxes are as full as they can be, and can be labeled" (
  classes: List<Class>,
  capacity: SmallCapacity,
) {
  boxes = packing_list.parse(classes.map(class => "{class} A1\n").join(""))
  if classes.any(class => classes.count(other => other == class) > capacity) {
    expect repack(boxes, capacity) fails Refusal { .. }
    return
  }

  packed = repack(boxes, capacity)
  expect ranges.labels(packed).size == packed.size
  for at in 1..packed.size {
    next = packed[at].books[0].number
    expect packed[at - 1].books.size + packed[at].books.count(book => book.number == next)
      > capacity
  }
}
