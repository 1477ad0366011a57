fn Point.is_at(self, x: F64, y: F64) -> Bool { (@x - x).hypot(@y - y) < 1e-9 }

test "each change applies inside the one before it" {
  corner = Point { x: 1.0, y: 0.0 }
  expect Frame {}.moved(10.0, 0.0).turned(90.0).place(corner).is_at(10.0, 1.0)
  expect Frame {}.turned(90.0).moved(10.0, 0.0).place(corner).is_at(0.0, 11.0)
  expect Frame {}.stretched(2.0, 3.0).moved(1.0, 1.0).place(corner).is_at(4.0, 3.0)
  expect Frame {}.stretched(-1.0, 1.0).turned(-270.0).place(corner).is_at(0.0, 1.0)
}

type Factor = Int where 1 <= it <= 9

test "a frame's ellipse is where it puts the unit circle" (
  before: i16,
  after: i16,
  wide: Factor,
  tall: Factor,
  is_mirrored: Bool,
) {
  x = if is_mirrored { -F64(wide) } else { F64(wide) }
  frame = Frame {}.turned(F64(before)).stretched(x, F64(tall)).turned(F64(after))
  ellipse = frame.ellipse()
  expect (ellipse.long - F64(max(wide, tall))).abs() < 1e-9
  expect (ellipse.short - F64(min(wide, tall))).abs() < 1e-9

  undo = Frame {}.stretched(1.0 / ellipse.long, 1.0 / ellipse.short).turned(-ellipse.degrees)
  for degrees in 0..360 by 30 {
    on_circle = Frame {}.turned(F64(degrees)).across
    expect (undo.place(frame.place(on_circle)).length() - 1.0).abs() < 1e-9
  }
}
