// The bookbox command. Only this module reads and writes, and it prints nothing unless the whole
// job succeeds.
import cli
import io
import system
import ./coining
import ./packing_list
import ./report
import ./sorting
import ./spines

// Keeps a traveling library's boxes in order. Each command reads a packing list from FILE, or from
// standard input, with lines such as: J 599.63 M42 v.2 | Author | Title
type Command =
  | sort(file: cli.FileOrDash?, Sort)  // put each box's books in call number order
  | moves(file: cli.FileOrDash?)       // list the fewest books to move in each box
  | coin(file: cli.FileOrDash?)        // give an author mark to each book that has a ? for one
  | spines(file: cli.FileOrDash?)      // print a spine label for each book
  | ranges(file: cli.FileOrDash?)      // print a range label for each box

data Sort {
  per_box: sorting.Capacity?,  // sort all the books together, into new boxes of at most N
}

Command is cli.Cli
Sort is cli.Cli { per_box as "--per-box N" }

fn Command.file(self) -> cli.FileOrDash? {
  match self {
    :sort(file, _) | :moves(file) | :coin(file) | :spines(file) | :ranges(file) => file
  }
}

fn Command.run(self, list: Str) -> Text {
  match self {
    :sort(_, options) => sorting.sort_list(list, options.per_box)
    :moves(_) => report.moves_for(packing_list.parse(list))
    :coin(_) => coining.coin(list)
    :spines(_) => spines.sheet(packing_list.parse(list))
    :ranges(_) => report.ranges_for(packing_list.parse(list))
  }
}

fn main() -> u8 {
  command = cli.read<Command>("bookbox") catch e { return cli.report(e) }
  input = io.reader_or_stdin(command.file()?.path()).read_all() catch e {
    return io.report(2, "bookbox: {e}")
  }

  list = input.utf8() else return io.report(2, "bookbox: the list isn't UTF-8 text")
  output = command.run(list) catch refusal {
    reason = system.unquoted_line(refusal.reason)
    return io.report(1, "bookbox: line {refusal.line_number}: {reason}")
  }

  io.with_stdout(add => add(output)) catch e {
    return io.report(3, "bookbox: the output is incomplete: {e}")
  }

  0
}
