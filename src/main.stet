// The bookbox command. Only this module reads and writes, and it prints nothing unless the whole
// job succeeds.
import cli
import io
import system
import ./box_labels { BoxLabel }
import ./coining
import ./packing_list
import ./ranges
import ./repacking { Repacking }
import ./report
import ./sorting { Capacity }
import ./spines

// Keeps a traveling library's boxes in order. Each command reads a packing list from FILE, or from
// standard input, with lines such as: J 599.63 M42 v.2 | Author | Title
type Command =
  | sort(file: cli.FileOrDash?, SortOptions)  // put each box's books in call number order
  | moves(file: cli.FileOrDash?, RepackOptions)  // list the fewest books to move in each box
  | coin(file: cli.FileOrDash?)  // give an author mark to each book that has a ? for one
  | spines(file: cli.FileOrDash?)  // print a spine label for each book
  | ranges(file: cli.FileOrDash?, RepackOptions)  // print a range label for each box

data LabelsOption {
  file: cli.File?,  // put each book in the box whose label in LABELS it fits
}

// Only `sort` can fill new boxes, so --per-box has other help there, and doesn't need --labels.
data SortOptions {
  labels: LabelsOption,
  // sort all the books together, into boxes of at most N: the labeled ones, or else new ones
  per_box: Capacity?,
}

data RepackOptions {
  labels: LabelsOption,
  per_box: Capacity?,  // with --labels, shift borders so that no box holds more than N
} where labels.file is not none or per_box is none, "--per-box needs --labels"

Command is cli.Cli
LabelsOption is cli.Cli { file as "--labels LABELS" }
SortOptions is cli.Cli { per_box as "--per-box N" }
RepackOptions is cli.Cli { per_box as "--per-box N" }

// Returns FILE, LABELS and N, whichever command they were given to.
fn Command.arguments(self) -> (cli.FileOrDash?, cli.File?, Capacity?) {
  match self {
    :sort(file, options) => (file, options.labels.file, options.per_box)
    :moves(file, options) | :ranges(file, options) => (file, options.labels.file, options.per_box)
    :coin(file) | :spines(file) => (file, none, none)
  }
}

fn Command.run(self, list: Str, take labels: List<BoxLabel>?, per_box: Capacity?) -> Text {
  repacked = if take labels is some(present) {
    Repacking(packing_list.parse(list), present, per_box)
  } else {
    none
  }

  match (self, repacked) {
    (:sort(_, _), none) => sorting.sort_list(list, per_box)
    (:sort(_, _), some(plan)) => repacking.repacked_list(plan.listed, plan.labels)
    (:moves(_, _), none) => report.moves_for(packing_list.parse(list))
    (:moves(_, _), some(plan)) => report.repacking_moves(plan)
    (:ranges(_, _), none) => box_labels.format(ranges.labels(packing_list.parse(list)))
    (:ranges(_, _), some(plan)) => box_labels.format(plan.labels)
    (:coin(_), _) => coining.coin(list)
    (:spines(_), _) => spines.sheet(packing_list.parse(list))
  }
}

fn main() -> u8 {
  command = cli.read<Command>("bookbox") catch e { return cli.report(e) }
  (list_file, labels_file, per_box) = command.arguments()
  input = io.reader_or_stdin(list_file?.path()).read_all() catch e {
    return io.report(2, "bookbox: {e}")
  }

  list = input.utf8() else return io.report(2, "bookbox: the list isn't UTF-8 text")

  var labels: List<BoxLabel>? = none
  if labels_file is some(file) {
    text = io.read_text(file.path()) catch e { return io.report(2, "bookbox: {e}") }
    labels = box_labels.parse(text) catch refusal {
      reason = system.unquoted_line(refusal.reason)
      return io.report(1, "bookbox: {file}: line {refusal.line_number}: {reason}")
    }
  }

  output = command.run(list, labels, per_box) catch e {
    return match e {
      packing_list.Refusal(refusal) => {
        reason = system.unquoted_line(refusal.reason)
        io.report(1, "bookbox: line {refusal.line_number}: {reason}")
      }
      repacking.TooFewBoxes(boxes) => io.report(
        1,
        "bookbox: the list needs {boxes.needed} boxes, and the labels name {boxes.labeled}",
      )
    }
  }

  io.with_stdout(add => add(output)) catch e {
    return io.report(3, "bookbox: the output is incomplete: {e}")
  }

  0
}
