// Words the commands' answers for the person who packs the boxes.
import ./box_labels { BoxLabel }
import ./moves
import ./packing_list { BookBox }
import ./repacking { Listing, Repacking }

pub fn moves_for(boxes: [BookBox]) -> Text { boxes.map(box => moves_for_box(box, Map())).join("") }

// `sources` says where each arriving book is from, by its position among the box's books.
fn moves_for_box(box: BookBox, sources: Map<Int, Text>) -> Text {
  plan = moves.plan(box.books.map(book => book.number), Set.of(sources.keys()))
  if plan.is_empty() { return "{box.title()}: in order\n" }

  var text = "{box.title()}: move {plan.size} of {box.books.size} books\n"
  for move in plan {
    source = if sources.get(move.book) is some(name) { " from {name}" } else { "" }
    place = if move.after is some(after) { "right after {box.books[after]}" } else { "first" }
    text.add("  put {box.books[move.book]}{source} {place}\n")
  }

  text
}

// Says which books to take out of the labeled boxes, how to put each box in order, and which boxes
// need new labels.
pub fn repacking_moves(plan: Repacking) -> Text {
  labels = plan.labels
  var had = List.filled(labels.size, List<Listing>())
  var gets = List.filled(labels.size, List<Listing>())
  for listing in repacking.listings(plan.listed, labels) {
    if listing.home is some(home) { had[home].push(listing) }
    gets[box_labels.box_for(labels, listing.book.number)].push(listing)
  }

  var text = ""
  for box, listings in had { text.add(taken_out(labels, box, listings)) }
  for box, listings in gets { text.add(put_in(labels, box, listings)) }
  for box, label in labels {
    if not label.is_same_as(plan.present[box]) {
      text.add("{label.name}: new label: {label.wording()}\n")
    }
  }

  text
}

// `had` has the books that are listed in the box.
fn taken_out(labels: [BoxLabel], box: Int, had: [Listing]) -> Text {
  var lines = List<Text>()
  for listing in had {
    to = box_labels.box_for(labels, listing.book.number)
    if to != box { lines.push("  take {listing.book} for {labels[to].name}\n") }
  }

  if lines.is_empty() { return "" }
  "{labels[box].name}: take out {lines.size} of {had.size} books\n{lines.join("")}"
}

// `gets` has the books that the box ends with. They're in the list's order, so the moves leave
// copies just as `sort` prints them.
fn put_in(labels: [BoxLabel], box: Int, gets: [Listing]) -> Text {
  var sources = Map<Int, Text>()
  for at, listing in gets {
    if listing.home != box { sources[at] = listing.source }
  }

  moves_for_box(
    BookBox { name: labels[box].name, books: gets.map(listing => listing.book) },
    sources,
  )
}
