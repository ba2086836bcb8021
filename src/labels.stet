// Decides what a diagram's labels say, and the order in which they choose their spots.
import vectors { vec2 }
import ./diagram { Destination, Diagram }
import ./geometry { Rect, polar }
import ./label { Label, Wording }
import ./lettering { Row }
import ./marks { Mark }
import ./network { Network }
import ./sheet { Sheet, clearance }
import ./tags

const max_row_width = 140.0
const max_stop_width = 80.0
const max_sign_width = 260.0

// Every destination gets a label. A ring, a stop or a line only gets one if there's room beside it,
// but a close-up has all its signs and names all its stops.
pub fn place(network: Network, diagram: Diagram) -> List<Label> {
  var sheet = Sheet.of(diagram)
  for minutes in diagram.dial.rings {
    label_ring(edit sheet, minutes, diagram.dial.radius(minutes))
  }

  if sheet.outline is some(radius) { label_outline(edit sheet, radius) }

  for exit in diagram.exits {
    rows = lettering.wrap(exit.sign, :sign, max_sign_width)
    sheet.add_at_point(Wording { kind: :sign, rows }, exit.head)
  }

  // There's least room near home, so those destinations choose first.
  for destination in diagram.destinations.sorted_by(destination => destination.minutes) {
    label_destination(edit sheet, network.places.name(destination.place), destination)
  }

  named = Set.of(diagram.destinations.map(destination => destination.place))
  if Mark.of_home(diagram) is some(home)
      and diagram.has_boarding_at_home()
      and not named.has(network.home) {
    label_stop(edit sheet, network.places.name(network.home), home)
  }

  for stop in diagram.stops.sorted_by(stop => stop.kind != :transfer) {
    if Mark.of_stop(diagram, stop) is some(mark) and not named.has(stop.place) {
      label_stop(edit sheet, network.places.name(stop.place), mark)
    }
  }

  tags.add(edit sheet, network, diagram)
  sheet.add_columns(diagram.radius())
  sheet.labels
}

// The layout leaves the top of the page free for these.
fn label_ring(edit sheet: Sheet, minutes: Int, radius: F64) {
  row = Row.of("{minutes} min", :ring)
  gap = if sheet.outline == radius { clearance + 1.0 } else { 1.0 }
  center = vec2(0.0, -radius - row.height() / 2.0 - gap)
  rect = Rect.around(center, vec2(row.width, row.height()))
  if sheet.fits(rect) { sheet.add(Label { rows: [row], rect }) }
}

// Tries all the way around the outside, from the top down.
fn label_outline(edit sheet: Sheet, radius: F64) {
  wording = Wording { rows: [Row.of("Close-up", :outline)] }
  around = wording.spots_around(geometry.home, max(radius, diagram.home_radius) + clearance * 2.0)
  match around.sorted_by(spot => spot.rect.center().y).first_where(spot => sheet.fits(spot.rect)) {
    some(spot) => sheet.add(wording.at(spot))
    none => sheet.add_at_point(wording, polar(0.0, radius))
  }
}

fn label_stop(edit sheet: Sheet, name: Str, stop: Mark) {
  wording = Wording { rows: lettering.wrap(name, :stop, max_stop_width) }
  for gap in [4.5, 8.0] {
    for spot in wording.spots_around(stop.at, stop.radius + gap) {
      if sheet.fits(spot.rect) and sheet.marks.is_nearest_mark(stop, spot.rect) {
        return sheet.add(wording.at(spot))
      }
    }
  }

  if stop.kind.is_always_labeled { sheet.add_with_leader(wording, stop) }
}

fn label_destination(edit sheet: Sheet, name: Str, destination: Destination) {
  var rows = lettering.wrap(name, :destination, max_row_width)
  rows.push(Row.of("{destination.minutes} min", :minutes))
  sheet.add_at_point(Wording { kind: :destination, rows }, destination.at)
}
