// The `journeys` command. Only this module reads or writes anything.
import cli
import io
import system
import ./close_up { CloseUp }
import ./declarations
import ./itinerary
import ./journeys
import ./mistakes { Mistake }
import ./page { Page }
import ./reader
import ./svg

// Draws the quickest journeys from one home, as SVG.
data Options {
  file: cli.FileOrDash,         // the home, walks, lines and destinations, or - for standard input
  home: Text?,                  // start the journeys here, in place of the file's home
  walks: List<Text>,            // add walks for this run, as in "Door -2- Towpath -3> Bridge"
  out: cli.File?,               // save to this file instead of printing
  list: Bool,                   // list the journeys in words instead of drawing them
  close_up: close_up.Minutes?,  // show the first N minutes in a close-up
}

Options is cli.Cli {
  file as "FILE",
  home as "--home NAME",
  walks as "--walk WALK",
  out as "-o --out",
  close_up as "--close-up N"
}

fn run(options: Options) {
  input = io.reader_or_stdin(options.file.path()).read_all()
  if options.out is some(out) and is_input(out.path(), options.file.path(), input) {
    fail WouldOverwriteInput {}
  }

  text = input.utf8() else fail Mistake { source: :file, message: "the file isn't UTF-8 text" }
  network = reader.read(text, reader.Listing { home: options.home, walks: options.walks })
  planned = journeys.plan(network) catch unreachable {
    names = unreachable.destinations.map(place => network.places.name(place))
    fail Mistake { source: :file, message: "there's no way from home to {names.join(", or to ")}" }
  }

  split = if options.close_up is some(rim) { CloseUp.of(planned, rim) } else { none }
  output = match split {
    some(parts) if options.list => itinerary.list_with_close_up(network, planned, parts)
    none if options.list => itinerary.list(network, planned)
    else => svg.draw(Page.of(network, planned, split))
  }

  io.save_or_print(options.out?.path(), add => add(output))
}

// Standard input has no name, so the file that it came from can only be told by what it holds.
fn is_input(out: Path, source: Path?, input: [u8]) -> Bool {
  if source is some(named) and io.is_same_file(named, out) { return true }
  stat = io.stat(out) else return false
  stat.kind is :file and not input.is_empty() and stat.size == input.size and io.read(out) == input
}

data WouldOverwriteInput {}

fn report(exit_code: u8, message: Str) -> u8 {
  io.report(exit_code, "journeys: {system.unquoted_line(message)}")
}

fn report_mistakes(mistakes: [Mistake]) -> u8 {
  exit_code: u8 = if mistakes.all(mistake => mistake.source is :option(_)) { 2 } else { 1 }
  for mistake in mistakes { _ = report(exit_code, mistake.describe()) }
  exit_code
}

fn main() -> u8 {
  options = cli.read<Options>("journeys") catch e { return cli.report(e) }
  run(options) catch failure {
    return match failure {
      Mistake(mistake) => report_mistakes([mistake])
      declarations.Undeclared { mistakes } => report_mistakes(mistakes)
      WouldOverwriteInput(_) => report(2, "--out would overwrite the input")
      io.Error(e) => report(2, "{e}")
    }
  }

  0
}
