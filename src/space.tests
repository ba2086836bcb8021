fn at(x: i8, y: i8) -> Point { vec2(F64(x), F64(y)) }

fn rect_at(x: i8, y: i8, width: u8, height: u8) -> Rect {
  Rect.around(at(x, y), vec2(F64(width), F64(height)) / 4.0)
}

test "a rectangle has ink just when some point of the line is near enough" (
  line: (i8, i8, i8, i8),
  place: (i8, i8, u8, u8),
) {
  capsule = Capsule { from: at(line.0, line.1), to: at(line.2, line.3), radius: 9.0 }
  rect = rect_at(place.0, place.1, place.2, place.3)
  var space = Space.new()
  space.add_ink(capsule)

  // The points are under 0.4 apart, so this is at most 0.2 too large.
  var distance = F64.infinity()
  for step in 0..=1000 {
    point = capsule.from + (capsule.to - capsule.from) * (F64(step) / 1000.0)
    beyond = (rect.low - point).max(point - rect.high).max(vec2(0.0, 0.0))
    distance = min(distance, beyond.length())
  }

  if distance < 8.999 { expect space.has_ink(rect) }
  if distance > 9.2 { expect space.is_free(rect) }
}

test "text takes up its own rectangle, in every cell" {
  var space = Space.new()
  space.add_text(Rect { low: vec2(-100.0, -10.0), high: vec2(100.0, 10.0) })
  x = each(i8(-99), i8(0), i8(99))
  expect not space.is_free(rect_at(x, 9, 4, 4)) and not space.has_ink(rect_at(x, 9, 4, 4))
  expect space.is_free(rect_at(x, 11, 4, 4))
}
