// The labels that are on the boxes. A file of them is what `ranges` prints, perhaps edited by hand:
//
//     Box 1: before J 599.63 M43
//     Box 2: empty
//     Box 3: from J 599.63 M43
import ./call_number { CallNumber }
import ./packing_list { Refusal }
import ./ranges
import ./typing

// A place among all the call numbers: before them all, just before one, or after them all.
pub type Place = bottom | at(CallNumber) | top

pub fn Place.is_before(self, other: Place) -> Bool {
  match (self, other) {
    (:top, _) | (_, :bottom) => false
    (:at(low), :at(high)) => low < high
    else => true
  }
}

pub fn Place.follows(self, number: CallNumber) -> Bool {
  match self {
    :bottom => false
    :at(border) => number < border
    :top => true
  }
}

// `written` is how the label spells the border, or none if it leaves that end of its range open.
pub data Border { place: Place, written: Text? }

// Returns the border that `ranges` would print between two books.
pub fn border_between(last: CallNumber, first: CallNumber) -> Border {
  require last < first
  claim result.place is :at(border) and is_shortest_between(border, last, first)

  boundary = ranges.boundary(last, first)
  Border { place: :at(boundary), written: ranges.boundary_text(boundary) }
}

// True if the border is the shortest beginning of `first` that comes after `last`.
pub spec fn is_shortest_between(border: CallNumber, last: CallNumber, first: CallNumber) -> Bool {
  last < border <= first and ranges.begins_with(first, border) and every other: CallNumber {
    if ranges.begins_with(first, other) and last < other { ranges.begins_with(other, border) }
  }
}

// Each box starts where the one before it ends. A spare ends there too, so nothing fits it.
pub data BoxLabel { name: Text, start: Border, end: Border }

pub fn BoxLabel.is_spare(self) -> Bool { @start.place == @end.place }

// A spare's label says "empty", wherever its neighbors' border is.
pub fn BoxLabel.is_same_as(self, other: BoxLabel) -> Bool {
  claim result == says_the_same(self, other)

  (@is_spare() and other.is_spare())
    or (@start.place == other.start.place and @end.place == other.end.place)
}

pub fn BoxLabel.wording(self) -> Text {
  if @is_spare() { "empty" } else { ranges.wording(@start.written, @end.written) }
}

pub spec fn is_below(number: CallNumber, place: Place) -> Bool {
  place is :top or (place is :at(border) and number < border)
}

pub spec fn fits(number: CallNumber, label: BoxLabel) -> Bool {
  is_below(number, label.end.place) and not is_below(number, label.start.place)
}

pub spec fn says_the_same(a: BoxLabel, b: BoxLabel) -> Bool {
  if a.start.place == a.end.place {
    b.start.place == b.end.place
  } else {
    a.start.place == b.start.place and a.end.place == b.end.place
  }
}

// True if the labels run from the bottom to the top, with no gap and none backward.
pub spec fn are_joined(labels: [BoxLabel]) -> Bool {
  labels.size > 0 and are_joined_up_to(labels, :top)
}

pub spec fn are_joined_up_to(labels: [BoxLabel], end: Place) -> Bool {
  (labels.first()?.start.place else end) == :bottom and every at, label in labels {
    not label.end.place.is_before(label.start.place)
      and label.end.place == (labels.get(at + 1)?.start.place else end)
  }
}

pub proof fn fits_exactly_one(labels: [BoxLabel], number: CallNumber) {
  require are_joined(labels)
  claim labels.count(label => fits(number, label)) == 1

  fits_one_up_to(labels, :top, number)
}

proof fn fits_one_up_to(labels: [BoxLabel], end: Place, number: CallNumber) {
  require are_joined_up_to(labels, end)
  claim labels.count(label => fits(number, label)) == if is_below(number, end) { 1 } else { 0 }

  if labels.last() is some(last) {
    fits_one_up_to(labels[..labels.size - 1], last.start.place, number)
  }
}

// Returns the position of the label that the call number fits.
pub fn box_for(labels: [BoxLabel], number: CallNumber) -> Size {
  claim if are_joined(labels) { result < labels.size and fits(number, labels[result]) }

  labels.partition_point(label => not label.end.place.follows(number))
}

pub fn format(labels: [BoxLabel]) -> Text {
  labels.map(label => "{label.name}: {label.wording()}\n").join("")
}

const open_start = Border { place: :bottom, written: none }
const open_end = Border { place: :top, written: none }

pub fn parse(text: Str) -> List<BoxLabel> {
  claim if succeeds {
    are_joined(result) and every label in result { not label.name.has('\n') }
  }

  var labels = List<BoxLabel>(), names = Set<Text>()

  // The ranges so far end at `reached`, and the last of them is on `last_line`.
  var reached = open_start, last_line = 1
  for at, line in text.lines() {
    invariant are_joined_up_to(labels, reached.place)

    line_number = at + 1
    packing_list.check_characters(line, line_number)
    if line.is_blank() { continue }

    label = parse_line(line, reached) catch mistake {
      fail Refusal { line_number, reason: mistake.message }
    }

    if not names.add(typing.normalize(label.name)) {
      fail Refusal { line_number, reason: "{label.name} is labeled twice" }
    }

    if not label.is_spare() { last_line = line_number }
    reached = label.end
    labels.push(label)
  }

  if reached.place != :top {
    rest = ranges.wording(reached.written, none)
    fail Refusal { line_number: last_line, reason: "no label covers the range \"{rest}\"" }
  }

  labels
}

table Mistake | message: Str {
  not_a_label | "expected a label, as in Box 1: from 300, before J 599.63"
  bad_name    | "expected a box's name before the colon, with any brackets in pairs"
  book_name   | packing_list.book_as_name
  bad_border  | "expected a call number or its beginning, as in J, 599.63 or J 599.63 M4"
  backward    | "the range runs backward, since it has to end after it starts"
  gap         | "there's a gap before this range, which no label covers"
  overlap     | "the range overlaps an earlier one"
}

// `reached` is where the label before this one ends.
fn parse_line(line: Str, reached: Border) -> BoxLabel {
  claim if succeeds {
    result.start.place == reached.place and not result.end.place.is_before(reached.place)
  }

  claim if succeeds and not line.has('\n') { not result.name.has('\n') }

  (before_colon, some(range)) = line.cut_last(':') else fail Mistake.not_a_label
  name = before_colon.trim()
  if not packing_list.is_box_name(name) { fail Mistake.bad_name }
  if packing_list.looks_like_book(name) { fail Mistake.book_name }
  if range.trim() == "empty" { return BoxLabel { name, start: reached, end: reached } }

  var (start, end) = parse_range(range)
  if not start.place.is_before(end.place) { fail Mistake.backward }

  // Nothing comes before the least call number, so the first range may start from it.
  if reached.place == :bottom and start.place == :at(ranges.least_number) { start.place = :bottom }
  if reached.place.is_before(start.place) { fail Mistake.gap }
  if reached.place != start.place { fail Mistake.overlap }

  BoxLabel { name, start, end }
}

fn parse_range(range: Str) -> (Border, Border) {
  if range.words().list() == ["all", "call", "numbers"] { return (open_start, open_end) }

  match range.cut(',') {
    (start, some(end)) => (parse_border("from", start), parse_border("before", end))
    (start, none) if start.words().first() == "from" => (parse_border("from", start), open_end)
    (end, none) => (open_start, parse_border("before", end))
  }
}

fn parse_border(keyword: Str, text: Str) -> Border {
  words = text.words().list()
  if words.first() != keyword { fail Mistake.not_a_label }

  number = ranges.parse_boundary(words[1..]) else fail Mistake.bad_border
  Border { place: :at(number), written: words[1..].join(" ") }
}
