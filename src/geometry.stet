// Shapes on the page, in pixels. Home is at the origin, and y grows downward.
import vectors { Vec2, vec2 }

pub type Point = Vec2<F64>

pub const home: Point = vec2(0.0, 0.0)

// Angles go clockwise from the top of the page, in radians.
pub fn polar(angle: F64, radius: F64) -> Point { vec2(angle.sin(), -angle.cos()) * radius }

pub data Rect { low: Point, high: Point }

pub fn Rect.around(center: Point, size: Point) -> Rect {
  Rect { low: center - size / 2.0, high: center + size / 2.0 }
}

pub fn Rect.size(self) -> Point { @high - @low }
pub fn Rect.center(self) -> Point { (@low + @high) / 2.0 }
pub fn Rect.nearest(self, point: Point) -> Point { point.max(@low).min(@high) }
pub fn Rect.distance_to(self, point: Point) -> F64 { (@nearest(point) - point).length() }

pub fn Rect.grown(self, margin: F64) -> Rect {
  Rect { low: @low - vec2(margin, margin), high: @high + vec2(margin, margin) }
}

pub fn Rect.moved(self, offset: Point) -> Rect { Rect { low: @low + offset, high: @high + offset } }

pub fn Rect.union(self, other: Rect) -> Rect {
  Rect { low: @low.min(other.low), high: @high.max(other.high) }
}

pub fn Rect.overlaps(self, other: Rect) -> Bool {
  @low.x <= other.high.x
    and other.low.x <= @high.x
    and @low.y <= other.high.y
    and other.low.y <= @high.y
}

// Whether the circle of this radius around home runs through it.
pub fn Rect.is_on_circle(self, radius: F64) -> Bool {
  @distance_to(home) <= radius and @corners().any(corner => corner.length() >= radius)
}

fn Rect.corners(self) -> [Point; 4] { [@low, vec2(@high.x, @low.y), @high, vec2(@low.x, @high.y)] }

// All that's within `radius` of a straight line. It's a disc if the line's ends are the same.
pub data Capsule { from: Point, to: Point, radius: F64 }

pub fn Capsule.disc(center: Point, radius: F64) -> Capsule {
  Capsule { from: center, to: center, radius }
}

pub fn Capsule.bounds(self) -> Rect {
  Rect { low: @from.min(@to), high: @from.max(@to) }.grown(@radius)
}

pub fn Capsule.touches(self, rect: Rect) -> Bool {
  if not @bounds().overlaps(rect) { return false }
  @cuts(rect)
    or [@from, @to].any(end => rect.distance_to(end) <= @radius)
    or rect.corners().any(corner => @distance_to(corner) <= @radius)
}

// Whether the center line passes through `rect`.
fn Capsule.cuts(self, rect: Rect) -> Bool {
  sides = rect.corners().map(corner => (@to - @from).cross(corner - @from))
  Capsule { ..self, radius: 0.0 }.bounds().overlaps(rect)
    and sides.any(side => side <= 0.0)
    and sides.any(side => side >= 0.0)
}

// The distance from the center line.
pub fn Capsule.distance_to(self, point: Point) -> F64 {
  line = @to - @from
  if line.length_squared() == 0.0 { return (point - @from).length() }
  along = ((point - @from).dot(line) / line.length_squared()).clamp(0.0, 1.0)
  (point - @from.mix(@to, along)).length()
}
