import random { Rng }

fn any_frame(edit rng: Rng) -> Frame {
  width = [1.0, -0.5, 0.03, 1e-4][rng.below(4)]
  Frame {}.turned(360.0 * rng.float()).stretched(1.0, width).turned(360.0 * rng.float())
}

test "a hull covers its ovals from any frame: exactly if they're few, or else closely" (seed: u64) {
  var rng = random.new(seed)
  (outer, inner, degrees) = (any_frame(edit rng), any_frame(edit rng), 360.0 * rng.float().powi(3))
  count = each(1, most_ovals, 1000)
  ovals = List.filled_by(count, at => outer.turned(F64(at) * degrees).nested(inner))
  var hull = empty
  for oval in ovals { hull = hull.either(Hull.round(1.0).through(oval)) }

  shape = outer.ellipse()
  undo = Frame {}.stretched(1.0 / shape.long, 1.0 / shape.short).turned(-shape.degrees)
  for frame in [any_frame(edit rng), undo, any_frame(edit rng).nested(undo)] {
    longest = ovals.map(oval => frame.nested(oval).magnification()).max() else 0.0
    excess = hull.size_in(frame) / longest - 1.0

    // A polygon's corner can stand over a straight edge by tan(180° / 64) of half that edge. In a
    // grid, half an edge is at most 2.5 times its distance from the center.
    expect -1e-7 < excess < if count <= most_ovals { 1e-7 } else { 0.123 }
  }
}

test "flat ovals that cross don't hold each other" {
  across = Hull.round(1.0).through(Frame {}.stretched(2.0, 0.0))
  up = Hull.round(1.0).through(Frame {}.stretched(0.0, 1.0))
  expect across.either(up).size_in(Frame {}.stretched(1.0, 5.0)) == 5.0
}

test "a hull that overflows rules nothing out" {
  huge = Frame {}.stretched(each(1e200, F64.infinity(), F64.infinity() * 0.0), 1.0)
  oval = Hull.round(1.0).through(Frame {}.stretched(1.0, each(1.0, 0.5)))
  expect oval.through(huge).radius == F64.infinity()
}

test "a hull that underflows doesn't spoil one that it's joined to" {
  speck = Hull.round(10.0.powi(-each(90..170))).through(Frame {}.stretched(1.0, 0.5))
  var hull = empty
  for degrees in 0..99 {
    hull = hull.either(speck.through(Frame {}.turned(F64(degrees))))
  }

  line = Hull.round(1.0).through(Frame {}.stretched(1.0, 0.0))
  expect hull.either(line).size_in(Frame {}.stretched(3.0, 5.0)) == 3.0
}
