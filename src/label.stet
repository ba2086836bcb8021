// What a label says, and where it is.
import math { pi, tau }
import vectors { vec2 }
import ./geometry { Point, Rect, polar }
import ./lettering { Row }
import ./network { LineId }

pub data Label {
  kind: Kind = :plain,
  rows: List<Row>,
  rect: Rect,
  align: Align = :middle,
  leader: Point? = none,  // If it had to move away from its mark, a thin line comes from there.
}

// A sign is in a frame, and a tag is in its line's color. The others are just words.
pub type Kind = plain | destination | sign | tag(LineId)

pub type Align = start | middle | end

// A label that has no spot yet.
pub data Wording { kind: Kind = :plain, rows: List<Row> }

// Somewhere that a label could go.
pub data Spot { rect: Rect, align: Align = :middle, leader: Point? = none }

const directions = 24

pub fn Wording.size(self) -> Point {
  padding = match @kind {
    :plain | :destination => vec2(0.0, 0.0)
    :sign => vec2(16.0, 8.0)
    :tag(_) => vec2(12.0, 4.0)
  }

  lettering.block_size(@rows) + padding
}

pub fn Wording.at(self, spot: Spot) -> Label {
  align: Align = match @kind {
    :plain | :destination => spot.align
    :sign | :tag(_) => :middle
  }

  Label { kind: @kind, rows: @rows, rect: spot.rect, align, leader: spot.leader }
}

// The spots at this distance from a point, starting with the one that's away from home.
pub fn Wording.spots_around(self, point: Point, distance: F64) -> List<Spot> {
  outward = point.x.atan2(-point.y)
  angles = List.filled_by(directions, at => tau * F64(at) / F64(directions))
  size = @size()
  angles.sorted_by(angle => ((angle - outward + pi).floor_mod(tau) - pi).abs()).map(angle => {
    // The label touches the circle around the point with the side or corner that faces it.
    side = polar(angle, 2.0).map(part => part.clamp(-1.0, 1.0))
    align: Align = if side.x > 0.5 { :start } else if side.x < -0.5 { :end } else { :middle }
    Spot { rect: Rect.around(point + polar(angle, distance) + side * size / 2.0, size), align }
  })
}
