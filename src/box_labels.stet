// The labels that are on the boxes. A file of them is what `ranges` prints, perhaps edited by hand:
//
//     Box 1: before J 599.63 M43
//     Box 2: empty
//     Box 3: from J 599.63 M43
import ./borders { Border, Place, is_below, open_end, open_start }
import ./box_names
import ./call_number { CallNumber }
import ./packing_list { Refusal }

// Each box starts where the one before it ends. A spare ends there too, so nothing fits it.
pub data BoxLabel { name: Text, start: Border, end: Border }

pub fn BoxLabel.is_spare(self) -> Bool { @start.place == @end.place }

// A spare's label says "empty", wherever its neighbors' border is.
pub fn BoxLabel.is_same_as(self, other: BoxLabel) -> Bool {
  claim result == says_the_same(self, other)

  (@is_spare() and other.is_spare())
    or (@start.place == other.start.place and @end.place == other.end.place)
}

pub fn BoxLabel.wording(self) -> Text {
  if @is_spare() { "empty" } else { range_text(@start, @end) }
}

fn range_text(start: Border, end: Border) -> Text {
  match (start.written, end.written) {
    (none, none) => "all call numbers"
    (none, some(high)) => "before {high}"
    (some(low), some(high)) => "from {low}, before {high}"
    (some(low), none) => "from {low}"
  }
}

pub spec fn fits(number: CallNumber, label: BoxLabel) -> Bool {
  is_below(number, label.end.place) and not is_below(number, label.start.place)
}

pub spec fn says_the_same(a: BoxLabel, b: BoxLabel) -> Bool {
  if a.start.place == a.end.place {
    b.start.place == b.end.place
  } else {
    a.start.place == b.start.place and a.end.place == b.end.place
  }
}

// True if the labels run from the bottom to the top, with no gap and none backward.
pub spec fn are_joined(labels: [BoxLabel]) -> Bool {
  labels.size > 0 and are_joined_up_to(labels, :top)
}

pub spec fn are_joined_up_to(labels: [BoxLabel], end: Place) -> Bool {
  (labels.first()?.start.place else end) == :bottom and every at, label in labels {
    not label.end.place.is_before(label.start.place)
      and label.end.place == (labels.get(at + 1)?.start.place else end)
  }
}

pub proof fn fits_exactly_one(labels: [BoxLabel], number: CallNumber) {
  require are_joined(labels)
  claim labels.count(label => fits(number, label)) == 1

  fits_one_up_to(labels, :top, number)
}

proof fn fits_one_up_to(labels: [BoxLabel], end: Place, number: CallNumber) {
  require are_joined_up_to(labels, end)
  claim labels.count(label => fits(number, label)) == if is_below(number, end) { 1 } else { 0 }

  if labels.last() is some(last) {
    fits_one_up_to(labels[..labels.size - 1], last.start.place, number)
  }
}

// Returns the position of the label that the call number fits.
pub fn box_for(labels: [BoxLabel], number: CallNumber) -> Size {
  claim if are_joined(labels) { result < labels.size and fits(number, labels[result]) }

  labels.partition_point(label => not label.end.place.follows(number))
}

pub fn format(labels: [BoxLabel]) -> Text {
  claim result == lines_for(labels)

  var text = ""
  for label in labels { text.add("{label.name}: {label.wording()}\n") }

  text
}

// A line for each label, in order, with its own box's name.
pub spec fn lines_for(labels: [BoxLabel]) -> [u8] {
  label = labels.last() else return []
  lines_for(labels[..labels.size - 1])
    + if label.start.place == label.end.place {
      "{label.name}: empty\n"
    } else {
      "{label.name}: {range_text(label.start, label.end)}\n"
    }
}

pub fn parse(text: Str) -> List<BoxLabel> {
  claim if succeeds {
    are_joined(result) and every label in result { not label.name.has('\n') }
  }

  var labels = List<BoxLabel>(), names = Set<Text>()

  // The ranges so far end at `reached`, and the last of them is on `last_line`.
  var reached = open_start, last_line = 1
  for at, line in text.lines() {
    invariant are_joined_up_to(labels, reached.place)

    line_number = at + 1
    packing_list.check_characters(line, line_number)
    if line.is_blank() { continue }

    label = parse_line(line, reached) catch e {
      reason = match e {
        Mistake(mistake) => mistake.message
        box_names.Mistake(mistake) => mistake.message
      }

      fail Refusal { line_number, reason }
    }

    if not names.add(box_names.key(label.name)) {
      fail Refusal { line_number, reason: "{label.name} is labeled twice" }
    }

    if not label.is_spare() { last_line = line_number }
    reached = label.end
    labels.push(label)
  }

  if reached.place != :top {
    rest = range_text(reached, open_end)
    fail Refusal { line_number: last_line, reason: "no label covers the range \"{rest}\"" }
  }

  labels
}

table Mistake | message: Str {
  not_a_label | "expected a label, as in Box 1: from 300, before J 599.63"
  bad_border  | "expected a call number or its beginning, as in J, 599.63 or J 599.63 M4"
  backward    | "the range runs backward, since it has to end after it starts"
  gap         | "there's a gap before this range, which no label covers"
  overlap     | "the range overlaps an earlier one"
}

// `reached` is where the label before this one ends.
fn parse_line(line: Str, reached: Border) -> BoxLabel {
  claim if succeeds {
    result.start.place == reached.place and not result.end.place.is_before(reached.place)
  }

  claim if succeeds and not line.has('\n') { not result.name.has('\n') }

  (before_colon, some(range)) = line.cut_last(':') else fail Mistake.not_a_label
  name = before_colon.trim()
  if box_names.mistake_in(name, :label) is some(mistake) { fail mistake }
  if range.trim() == "empty" { return BoxLabel { name, start: reached, end: reached } }

  var (start, end) = parse_range(range)
  if not start.place.is_before(end.place) { fail Mistake.backward }

  // Nothing comes before the least call number, so the first range may start from it.
  if reached.place == :bottom and start.place == :at(borders.least_number) { start.place = :bottom }
  if reached.place.is_before(start.place) { fail Mistake.gap }
  if reached.place != start.place { fail Mistake.overlap }

  BoxLabel { name, start, end }
}

fn parse_range(range: Str) -> (Border, Border) {
  if range.words().list() == ["all", "call", "numbers"] { return (open_start, open_end) }

  match range.cut(',') {
    (start, some(end)) => (parse_border("from", start), parse_border("before", end))
    (start, none) if start.words().first() == "from" => (parse_border("from", start), open_end)
    (end, none) => (open_start, parse_border("before", end))
  }
}

fn parse_border(keyword: Str, text: Str) -> Border {
  words = text.words().list()
  if words.first() != keyword { fail Mistake.not_a_label }

  borders.parse(words[1..]) else fail Mistake.bad_border
}
