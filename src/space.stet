// Keeps track of which parts of the page are taken.
import vectors { vec2 }
import ./geometry { Capsule, Point, Rect }

const cell_size = 64.0

// Each item is listed in every cell that its bounds touch.
pub type Grid<T: Copy> { cells: Map<Cell, List<T>> = Map() }
type Cell = (Int, Int)

pub fn Grid.new() -> Grid<T> { Grid {} }

pub fn Grid.add(edit self, bounds: Rect, take item: T) {
  for cell in cells_under(bounds) { @cells.get_or_insert(cell, []).push(item) }
}

// It tries each item whose bounds touch `rect`, and may try more.
pub fn Grid.any_near(self, rect: Rect, is_wanted: fn(T) -> Bool) -> Bool {
  cells_under(rect)
    .any(cell => @cells.get(cell) is some(near) and near.any(item => is_wanted(item)))
}

pub type Space { ink: Grid<Capsule> = Grid.new(), text: Grid<Rect> = Grid.new() }

pub fn Space.new() -> Space { Space {} }

pub fn Space.add_ink(edit self, capsule: Capsule) {
  // A long diagonal's bounds cover far more cells than its pieces' do.
  points = points_along(capsule.from, capsule.to, cell_size)
  for at in 1..points.size {
    piece = Capsule { from: points[at - 1], to: points[at], radius: capsule.radius }
    @ink.add(piece.bounds(), piece)
  }
}

pub fn Space.add_text(edit self, rect: Rect) { @text.add(rect, rect) }

pub fn Space.has_ink(self, rect: Rect) -> Bool { @ink.any_near(rect, ink => ink.touches(rect)) }

pub fn Space.has_text(self, rect: Rect) -> Bool {
  @text.any_near(rect, text => text.overlaps(rect))
}

pub fn Space.is_free(self, rect: Rect) -> Bool { not @has_text(rect) and not @has_ink(rect) }

// Small squares that together cover a thin line.
pub fn squares_along(from: Point, to: Point) -> List<Rect> {
  points_along(from, to, 4.0).map(point => Rect.around(point, vec2(4.0, 4.0)))
}

// Both ends, and enough points between them that none is more than `spacing` from the next.
fn points_along(from: Point, to: Point, spacing: F64) -> List<Point> {
  pieces = 1 + whole((to - from).length() / spacing)
  List.filled_by(pieces + 1, at => from.mix(to, F64(at) / F64(pieces)))
}

fn cells_under(rect: Rect) -> List<Cell> {
  var cells = List<Cell>()
  for x in whole(rect.low.x / cell_size)..=whole(rect.high.x / cell_size) {
    for y in whole(rect.low.y / cell_size)..=whole(rect.high.y / cell_size) { cells.push((x, y)) }
  }

  cells
}

fn whole(number: F64) -> Int { number.floor().to_int() else panic("the page is finite") }
