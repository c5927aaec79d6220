// The bookbox command.
import cli
import io
import ./call_number

// Prints a call number in its standard form.
data Options { number: Text }

Options is cli.Cli { number as "CALL-NUMBER" }

fn main() -> u8 {
  options = cli.read<Options>("bookbox") catch e { return cli.report(e) }
  number = call_number.parse(options.number) catch mistake {
    return io.report(1, "bookbox: {mistake.message}")
  }

  Console.print("{number}")
  0
}
