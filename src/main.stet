// The bookbox command. Only this module reads and writes, and it prints nothing unless the whole
// job succeeds.
import cli
import io
import system
import ./box_labels { BoxLabel }
import ./coining
import ./packing_list
import ./ranges
import ./repacking
import ./report
import ./sorting
import ./spines

// Keeps a traveling library's boxes in order. Each command reads a packing list from FILE, or from
// standard input, with lines such as: J 599.63 M42 v.2 | Author | Title
type Command =
  | sort(file: cli.FileOrDash?, Sort)      // put each box's books in call number order
  | moves(file: cli.FileOrDash?, Repack)   // list the fewest books to move in each box
  | coin(file: cli.FileOrDash?)            // give an author mark to each book that has a ? for one
  | spines(file: cli.FileOrDash?)          // print a spine label for each book
  | ranges(file: cli.FileOrDash?, Repack)  // print a range label for each box

data Sort {
  labels: cli.File?,  // put each book in the box whose label in LABELS it fits
  // sort all the books together, into boxes of at most N: the labeled ones, or else new ones
  per_box: sorting.Capacity?,
}

data Repack {
  labels: cli.File?,           // put each book in the box whose label in LABELS it fits
  per_box: sorting.Capacity?,  // with --labels, shift borders so that no box holds more than N
} where labels is not none or per_box is none, "--per-box needs --labels"

Command is cli.Cli
Sort is cli.Cli { labels as "--labels LABELS", per_box as "--per-box N" }
Repack is cli.Cli { labels as "--labels LABELS", per_box as "--per-box N" }

fn Command.file(self) -> cli.FileOrDash? {
  match self {
    :sort(file, _) | :moves(file, _) | :coin(file) | :spines(file) | :ranges(file, _) => file
  }
}

fn Command.labels_file(self) -> cli.File? {
  match self {
    :sort(_, options) => options.labels
    :moves(_, options) | :ranges(_, options) => options.labels
    :coin(_) | :spines(_) => none
  }
}

fn Command.run(self, list: Str, labels: List<BoxLabel>?) -> Text {
  match (self, labels) {
    (:sort(_, options), none) => sorting.sort_list(list, options.per_box)
    (:moves(_, _), none) => report.moves_for(packing_list.parse(list))
    (:ranges(_, _), none) => box_labels.format(ranges.labels(packing_list.parse(list)))
    (:coin(_), _) => coining.coin(list)
    (:spines(_), _) => spines.sheet(packing_list.parse(list))
    (:sort(_, options), some(present)) => {
      listed = packing_list.parse(list)
      repacking.sort_list(listed, repacking.relabel(listed, present, options.per_box))
    }
    (:moves(_, options), some(present)) => {
      listed = packing_list.parse(list)
      report.repacking_moves(listed, present, repacking.relabel(listed, present, options.per_box))
    }
    (:ranges(_, options), some(present)) =>
      box_labels.format(repacking.relabel(packing_list.parse(list), present, options.per_box))
  }
}

fn main() -> u8 {
  command = cli.read<Command>("bookbox") catch e { return cli.report(e) }
  input = io.reader_or_stdin(command.file()?.path()).read_all() catch e {
    return io.report(2, "bookbox: {e}")
  }

  list = input.utf8() else return io.report(2, "bookbox: the list isn't UTF-8 text")

  var labels: List<BoxLabel>? = none
  if command.labels_file() is some(file) {
    text = io.read_text(file.path()) catch e { return io.report(2, "bookbox: {e}") }
    labels = box_labels.parse(text) catch refusal {
      reason = system.unquoted_line(refusal.reason)
      return io.report(1, "bookbox: {file}: line {refusal.line_number}: {reason}")
    }
  }

  output = command.run(list, labels) catch e {
    return match e {
      packing_list.Refusal(refusal) => {
        reason = system.unquoted_line(refusal.reason)
        io.report(1, "bookbox: line {refusal.line_number}: {reason}")
      }
      repacking.TooFewBoxes(boxes) => io.report(
        1,
        "bookbox: the list needs {boxes.needed} boxes, and the labels name {boxes.labeled}",
      )
    }
  }

  io.with_stdout(add => add(output)) catch e {
    return io.report(3, "bookbox: the output is incomplete: {e}")
  }

  0
}
