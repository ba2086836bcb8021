// The scale from minutes to pixels, and the time rings.
import ./close_up { Minutes }
import ./geometry { Point }

// A close-up's dial has a `rim`, the minute at which journeys are cut.
pub type Dial { pub readonly rings: List<Int>, pub readonly rim: Minutes?, pixels_per_minute: F64 }

const max_rings = 7
const usual_radius = 440.0
const radius_per_destination = 14.0

// The dial grows to keep a minute this long, so that a short walk can be seen, until it's
// `max_stretched_radius`. Past that, text would be too small to read with the whole page in view.
const readable_minute = 10.0
const max_stretched_radius = 1500.0

pub fn Dial.new(longest_minutes: Int, destination_count: Size) -> Dial {
  interval = ring_interval(longest_minutes)
  ring_count = max(longest_minutes.ceil_div(interval), 1)
  Dial.with_rings(List.filled_by(ring_count, at => (at + 1) * interval), none, destination_count)
}

// `end_count` is the number of dots and arrowheads.
pub fn Dial.with_rim(rim: Minutes, end_count: Size) -> Dial {
  // A ring that's just inside the rim would take the room for the rim's label.
  interval = ring_interval(rim)
  var rings = List.filled_by(max_rings, at => (at + 1) * interval)
  rings.retain(ring => (rim - ring) * 2 >= interval)
  rings.push(rim)
  Dial.with_rings(rings, rim, end_count)
}

fn Dial.with_rings(take rings: List<Int>, rim: Minutes?, end_count: Size) -> Dial {
  horizon = F64(rings[rings.size - 1])
  for_time = (horizon * readable_minute).clamp(usual_radius, max_stretched_radius)
  radius = max(for_time, F64(end_count) * radius_per_destination)
  Dial { rings, rim, pixels_per_minute: radius / horizon }
}

pub fn Dial.enlarged(self, factor: F64) -> Dial {
  claim result.rim == @rim

  Dial { ..self, pixels_per_minute: @pixels_per_minute * factor }
}

// The minute as it's drawn. All that happens beyond the rim is drawn on it, and so has no length.
pub fn Dial.cut(self, minute: Int) -> Int {
  claim result == @up_to_rim(minute)

  min(minute, @rim else return minute)
}

pub spec fn Dial.up_to_rim(self, minute: Int) -> Int {
  if @rim is some(rim) and minute > rim { rim } else { minute }
}

pub fn Dial.radius(self, minutes: Int) -> F64 { F64(minutes) * @pixels_per_minute }

// Whether `point` is as far from home as this many minutes, in any direction.
pub spec fn Dial.shows(self, point: Point, minutes: Int) -> Bool {
  (minutes == 0 and identical(point, geometry.home)) or any angle: F64 {
    identical(point, geometry.polar(angle, F64(minutes) * @pixels_per_minute))
  }
}

pub fn Dial.outer_radius(self) -> F64 { @radius(@rings[@rings.size - 1]) }

fn ring_interval(longest_minutes: Int) -> Int {
  for interval in [1, 2, 5, 10, 15, 30] {
    if longest_minutes <= interval * max_rings { return interval }
  }

  longest_minutes.ceil_div(max_rings).round_up(60)
}

expect Dial.new(0, 1).rings == [1]
expect Dial.new(35, 9).rings == [5, 10, 15, 20, 25, 30, 35]
expect Dial.new(36, 9).rings == [10, 20, 30, 40]
expect Dial.new(211, 9).rings == [60, 120, 180, 240]

test "the last ring is the first that holds the longest journey" (longest: u32, count: u8) {
  rings = Dial.new(longest, count).rings
  expect rings.size <= max_rings and rings[rings.size - 1] >= longest
  expect rings[..rings.size - 1].all(ring => ring < longest)
}

expect Dial.with_rim(1, 2).rings == [1]
expect Dial.with_rim(10, 9).rings == [2, 4, 6, 8, 10]
expect Dial.with_rim(31, 9).rings == [5, 10, 15, 20, 25, 31]

test "a rim is the last ring, at least 400 pixels out and well clear of the one before" {
  rim = each(1..=120)
  dial = Dial.with_rim(rim, 2)
  expect dial.rings.last() == rim and dial.radius(rim) >= 400.0
  expect dial.rings[..dial.rings.size - 1].all(ring => dial.radius(rim) - dial.radius(ring) > 30.0)
}
