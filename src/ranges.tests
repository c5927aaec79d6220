import ./call_number
import ./packing_list
import ./samples { Parts }

// Reads a printed border as a packer would, by filling in what it leaves off.
fn read_border(text: Str) -> CallNumber {
  call_number.parse(text) catch _ {
    call_number.parse("{text} A") catch _ { call_number.parse("{text} 000 A") }
  }
}

fn fits_printed(number: CallNumber, label: Str) -> Bool {
  label.split_text(", ").all(limit => match limit.cut(' ') {
    ("from", some(start)) => read_border(start) <= number
    ("before", some(end)) => number < read_border(end)
    else => limit == "all call numbers"
  })
}

test "each call number fits exactly one printed label" (
  books: List<(Parts, Bool)>,
  stranger: Parts,
) {
  var numbers = books.map(((parts, starts_box)) => (parts.number(), starts_box)).sorted()
  numbers.dedup_by(((number, _)) => number)

  var list = "[First]\n000 A\n"
  for at, (number, starts_box) in numbers {
    if starts_box and "{number}" != "000 A" { list.add("[Box {at}]\n") }
    list.add("{number}\n")
  }

  boxes = packing_list.parse(list)
  printed = labels(boxes).map(label => label.wording())
  expect printed.count(label => fits_printed(stranger.number(), label)) == 1
  for at, box in boxes {
    for book in box.books {
      expect printed.filter(label => fits_printed(book.number, label)) == [printed[at]]
    }
  }
}

// A label may stop after any character but those inside a collection, a subject's three digits or
// a volume.
fn shorter_cuts(border: Str) -> List<Text> {
  var cuts = List<Text>()
  for size in 1..border.size {
    cut = border[..size]
    word = cut.cut_last(' ').1 else cut
    is_inside_collection = cut.bytes.all(c => c.is_letter()) and border[size] != ' '
    is_inside_class = word.size < 3 and word.bytes.all(c => c.is_digit())
    if not (is_inside_collection
        or is_inside_class
        or word.starts_with("v")
        or word.ends_with(".")) {
      cuts.push(cut)
    }
  }

  cuts
}

expect shorter_cuts("JF 599.051 M405 v.10") == [
  "JF", "JF 599", "JF 599.0", "JF 599.05", "JF 599.051",
  "JF 599.051 M", "JF 599.051 M4", "JF 599.051 M40", "JF 599.051 M405",
]

type Heading = same_box | new_box | after_empty_box

test "no label that ranges prints can be cut shorter" (books: List<(Parts, Heading)>) {
  var numbers = books.map(((parts, heading)) => (parts.number(), heading))
  numbers.sort_by(((number, _)) => number)
  numbers.dedup_by(((number, _)) => number)

  var boxes: List<List<CallNumber>> = [[]]
  for (number, heading) in numbers {
    if heading is :after_empty_box { boxes.push([]) }
    if heading is not :same_box { boxes.push([]) }
    boxes[boxes.size - 1].push(number)
  }

  // Each box is listed backward, so its first book isn't on its first line.
  var list = ""
  for at, box in boxes {
    list.add("[{at}]\n" + box.reversed().map(number => "{number}\n").join(""))
  }

  sheet = box_labels.format(labels(packing_list.parse(list)))
  expect sheet.lines().size == boxes.size

  // The label before has to end where this one starts.
  var last: CallNumber? = none, end: Text? = none
  for at, line in sheet.lines() {
    label = line.strip_prefix("{at}: ") else panic("a line names the wrong box")
    expect (label == "empty") == boxes[at].is_empty()
    first = boxes[at].first() else continue

    limits = label.split_text(", ").list()
    start = limits[0].strip_prefix("from ")
    expect start == end and (start is none) == (last is none)
    if start is some(border) and last is some(before) {
      expect "{first}".starts_with(border) and before < read_border(border)
      for cut in shorter_cuts(border) { expect read_border(cut) <= before }
    }

    last = boxes[at].last()
    end = limits[limits.size - 1].strip_prefix("before ")
  }

  expect end is none
}
