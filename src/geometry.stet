// Points on the page, in pixels. Home is at the origin, and y grows downward.
import vectors { Vec2, vec2 }

pub type Point = Vec2<F64>

pub const home: Point = vec2(0.0, 0.0)

// Angles go clockwise from the top of the page, in radians.
pub fn polar(angle: F64, radius: F64) -> Point { vec2(angle.sin(), -angle.cos()) * radius }
