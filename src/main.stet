// The `journeys` command. Only this module reads or writes anything.
import cli
import io
import system
import ./itinerary
import ./journeys
import ./reader

// Lists the quickest journeys from one home.
data Options {
  file: cli.FileOrDash,  // the home, walks, lines and destinations, or - for standard input
}

Options is cli.Cli { file as "FILE" }

fn run(options: Options) {
  input = io.reader_or_stdin(options.file.path()).read_all()
  text = input.utf8() else fail reader.Mistake { row: none, message: "the file isn't UTF-8 text" }
  network = reader.read(text)
  planned = journeys.plan(network) catch unreachable {
    names = unreachable.destinations.map(place => network.places.name(place))
    fail reader.Mistake {
      row: none,
      message: "there's no way from home to {names.join(", or to ")}",
    }
  }

  output = planned.map(journey => itinerary.describe(network, journey)).join("\n\n")
  io.with_stdout(add => add("{output}\n"))
}

fn report(exit_code: u8, message: Str) -> u8 {
  io.report(exit_code, "journeys: {system.unquoted_line(message)}")
}

fn main() -> u8 {
  options = cli.read<Options>("journeys") catch e { return cli.report(e) }
  run(options) catch failure {
    return match failure {
      reader.Mistake { row: some(row), message } => report(1, "row {row}: {message}")
      reader.Mistake { row: none, message } => report(1, message)
      io.Error(e) => report(2, "{e}")
    }
  }

  0
}
