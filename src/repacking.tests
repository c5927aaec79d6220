// Compares the three commands with a model that tries every packing. It goes by the books' ranks,
// and knows labels only as text.
import ./box_labels
import ./packer { SourcedBook }
import ./packing_list
import ./report
import ./samples { ListedBook, Sample }

// These are in order, each with the lowest rank that doesn't come before it.
const old_borders: List<(Text, Int)> = [
  ("500", 0),
  ("910 b", 0),
  ("950", 1),
  ("j 599.050", 1),
  ("J 599.3", 2),
  ("J 599.6 M4195", 3),
  ("J 599.6 M42 v.1", 4),
  ("J 599.6 M42 v.10", 5),
  ("K", 6),
]

table shortest_border(last: Int, first: Int) -> Str {
  0 | _ => "J"
  1 | _ => "J 599.6"
  2 | _ => "J 599.6 M42"
  _ | 4 => "J 599.6 M42 v.2"
  _ | _ => "J 599.6 M42 v.10"
}

// The edges between boxes are positions in `old_borders`, or these for an open end.
const open_bottom = -1
const open_top = 9
type Edge = Int where open_bottom <= it <= open_top
type Edges = List<Edge> where it.size <= 5
type Samples = List<Sample> where it.size <= 4
type Boxes = List<Samples> where it.size <= 6

fn edge_text(edge: Int) -> Text? { old_borders.get(edge)?.0 }

fn ranks_below(rank: Int, edge: Int) -> Bool {
  if old_borders.get(edge) is some((_, lowest)) { rank < lowest } else { edge == open_top }
}

fn label_text(start: Text?, end: Text?) -> Text {
  var limits = List<Text>()
  if start is some(low) { limits.push("from {low}") }
  if end is some(high) { limits.push("before {high}") }
  if limits.is_empty() { "all call numbers" } else { limits.join(", ") }
}

// There's one more of the `edges` than of the `names`, and a spare's two edges are the same.
data Library { names: List<Text>, edges: List<Int>, books: List<SourcedBook> }

// The names run the other way from the list's, and some of either may have no match.
fn Library.new(list: samples.Listing, inner: [Int], first_name: Str) -> Library {
  var edges: List<Int> = [open_bottom]
  edges.extend(inner.sorted())
  edges.push(open_top)
  Library {
    names: List.filled_by(inner.size + 1, at => if at == 0 { first_name } else { "Crate {at}" }),
    edges,
    books: list.boxes.flat_map(box => box.books.map(book => SourcedBook {
      book,
      source: box.name else "Unnamed box",
    })),
  }
}

fn Library.old_label(self, box: Int) -> Text {
  if @edges[box] == @edges[box + 1] { return "empty" }
  label_text(edge_text(@edges[box]), edge_text(@edges[box + 1]))
}

fn Library.sheet(self, labels: [Text]) -> Text {
  List.filled_by(@names.size, box => "{@names[box]}: {labels[box]}\n").join("")
}

data Packing { boxes: List<List<SourcedBook>>, labels: List<Text> }

// `box_of` has each rank's box. Returns none if that would change an empty box's label.
fn Library.packing(self, box_of: [Int]) -> Packing? {
  ranks = @books.map(item => item.book.rank)
  limits = List.filled_by(@edges.size, at => {
    if ranks.all(rank => ranks_below(rank, @edges[at]) == (box_of[rank] < at)) {
      return edge_text(@edges[at])
    }

    last = ranks.filter(rank => box_of[rank] < at).max() else return "before every book"
    first = ranks.filter(rank => box_of[rank] >= at).min() else return "after every book"
    shortest_border(last, first)
  })

  var packing = Packing { boxes: [], labels: [] }
  for box in 0..@names.size {
    books = @books.filter(item => box_of[item.book.rank] == box).sorted_by(item => item.book.rank)
    is_unused = books.is_empty() and @old_label(box) == "empty"
    label = if is_unused { "empty" } else { label_text(limits[box], limits[box + 1]) }
    if books.is_empty() and label != @old_label(box) { return none }
    packing.boxes.push(books)
    packing.labels.push(label)
  }

  packing
}

// Every way to give the ranks boxes, in order.
fn assignments(boxes: Int) -> List<List<Int>> {
  var ways: List<List<Int>> = [[]]
  for _ in 0..samples.ranks {
    ways = ways.flat_map(way => {
      lowest = way.last() else 0
      List.filled_by(boxes - lowest, step => way + [lowest + step])
    })
  }

  ways
}

// Returns the allowed packings, however full their boxes are, with the best first.
fn Library.packings(self) -> List<Packing> {
  assignments(@names.size).filter_map(way => @packing(way)).sorted_by(packing => {
    var changed = 0, taken = 0
    for box, books in packing.boxes {
      if packing.labels[box] != @old_label(box) { changed += 1 }
      taken += books.count(item => @names.has(item.source) and item.source != @names[box])
    }

    (changed, taken, packing.boxes.map(books => -books.size))
  })
}

fn Library.fewest_boxes(self, capacity: Int) -> Int? {
  ranks = @books.map(item => item.book.rank)
  assignments(samples.ranks)
    .filter(way => way.all(box => ranks.count(rank => way[rank] == box) <= capacity))
    .map(way => way[samples.ranks - 1] + 1)
    .min()
}

fn Library.sorted_list(self, packing: Packing) -> Text {
  List
    .filled_by(
      @names.size,
      box => "[{@names[box]}]\n" + packing.boxes[box].map(item => "{item.book.text}\n").join(""),
    )
    .join("\n")
}

// Expects the report to take out the strays, put each box in order and relabel it, as this packing
// has it.
fn Library.expect_report(self, moves: Str, packing: Packing) {
  var lines = Deque.of(moves.lines()), boxes = List<List<ListedBook>>()
  for box, name in @names {
    var kept = List<ListedBook>(), takes = List<Text>()
    for item in @books.filter(item => item.source == name) {
      to = packing.boxes.find_where(books => books.has(item)) else panic("a book has no box")
      if to == box {
        kept.push(item.book)
      } else {
        takes.push("  take {samples.mention(item.book)} for {@names[to]}")
      }
    }

    if not takes.is_empty() {
      expect lines.pop_front() == "{name}: take out {takes.size} of {takes.size + kept.size} books"
    }

    for line in takes { expect lines.pop_front() == line }
    boxes.push(kept)
  }

  for box, name in @names {
    goal = packing.boxes[box]
    arriving = goal.filter(item => item.source != name)
    expect packer.follow(edit lines, name, boxes[box], arriving) == goal.map(item => item.book)
  }

  for box, label in packing.labels {
    if label != @old_label(box) {
      expect lines.pop_front() == "{@names[box]}: new label: {label}"
    }
  }

  expect lines.is_empty()
}

test "sort, moves and ranges all describe the best packing" (
  loose: Samples,
  boxes: Boxes,
  edges: Edges,
  labels_loose_books: Bool,
) {
  list = samples.listing(loose, boxes)
  library = Library(list, edges, if labels_loose_books { "Unnamed box" } else { "Crate 0" })
  listed = packing_list.parse(list.text)
  present = box_labels.parse(
    library.sheet(List.filled_by(library.names.size, box => library.old_label(box)))
  )
  packings = library.packings()

  for capacity in 1..library.books.size + 2 {
    best = packings.first_where(
      packing => packing.boxes.all(books => books.size <= capacity)
    ) else {
      if library.fewest_boxes(capacity) is some(needed) {
        expect needed > present.size
        expect relabel(listed, present, capacity) fails TooFewBoxes {
          needed,
          labeled: present.size,
        }
      } else {
        expect relabel(listed, present, capacity) fails packing_list.Refusal { .. }
      }

      continue
    }

    plan = Repacking(listed, present, capacity)
    sheet = box_labels.format(plan.labels)
    sorted = repacked_list(plan.listed, plan.labels)
    expect sheet == library.sheet(best.labels)
    expect sorted == library.sorted_list(best)
    library.expect_report(report.repacking_moves(plan), best)

    // What's printed serves for the next run, which has nothing to do.
    next = Repacking(packing_list.parse(sorted), box_labels.parse(sheet), capacity)
    expect report.repacking_moves(next) == library.names.map(name => "{name}: in order\n").join("")
  }
}
