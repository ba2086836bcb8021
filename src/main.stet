// The `journeys` command. Only this module reads or writes anything.
import cli
import io
import system
import ./reader

// Checks the description of one home's neighborhood.
data Options {
  file: cli.FileOrDash,  // the home, walks, lines and destinations, or - for standard input
}

Options is cli.Cli { file as "FILE" }

fn run(options: Options) {
  input = io.reader_or_stdin(options.file.path()).read_all()
  text = input.utf8() else fail reader.Mistake { row: none, message: "the file isn't UTF-8 text" }
  _ = reader.read(text)
}

fn report(exit_code: u8, message: Str) -> u8 {
  io.report(exit_code, "journeys: {system.unquoted_line(message)}")
}

fn main() -> u8 {
  options = cli.read<Options>("journeys") catch e { return cli.report(e) }
  run(options) catch failure {
    return match failure {
      reader.Mistake { row: some(row), message } => report(1, "row {row}: {message}")
      reader.Mistake { row: none, message } => report(1, message)
      io.Error(e) => report(2, "{e}")
    }
  }

  0
}
