// Points, and the frames that carry a motif's own coordinates onto the page.

pub data Point { x: F64, y: F64 }

// An affine map: where the origin lands, and where one step along each axis leads from there.
// Each method returns a frame inside this one, so a move after a turn follows the turned axes.
pub data Frame {
  origin: Point = Point { x: 0.0, y: 0.0 },
  across: Point = Point { x: 1.0, y: 0.0 },
  up: Point = Point { x: 0.0, y: 1.0 },

  // Whether it has been scaled by 0 in some direction. Rounding keeps the axes from telling.
  is_flat: Bool = false,
}

// What a frame makes of a circle with a radius of 1. The long axis is at `degrees` from the x axis.
pub data Ellipse { long: F64, short: F64, degrees: F64 }

fn Frame.direction(self, x: F64, y: F64) -> Point {
  Point { x: @across.x * x + @up.x * y, y: @across.y * x + @up.y * y }
}

pub fn Frame.place(self, point: Point) -> Point {
  offset = @direction(point.x, point.y)
  Point { x: @origin.x + offset.x, y: @origin.y + offset.y }
}

pub fn Frame.moved(self, x: F64, y: F64) -> Frame {
  Frame { ..self, origin: @place(Point { x, y }) }
}

pub fn Frame.turned(self, degrees: F64) -> Frame {
  angle = degrees.floor_mod(360.0).to_radians()
  (sin, cos) = (angle.sin(), angle.cos())
  Frame { ..self, across: @direction(cos, sin), up: @direction(-sin, cos) }
}

pub fn Frame.stretched(self, x: F64, y: F64) -> Frame {
  is_flat = @is_flat or x == 0.0 or y == 0.0
  Frame { ..self, across: @direction(x, 0.0), up: @direction(0.0, y), is_flat }
}

pub fn Frame.scaled(self, factor: F64) -> Frame { @stretched(factor, factor) }

// Turns and stretches this frame as `inner` does, without moving it.
pub fn Frame.nested(self, inner: Frame) -> Frame {
  Frame {
    ..self,
    across: @direction(inner.across.x, inner.across.y),
    up: @direction(inner.up.x, inner.up.y),
    is_flat: @is_flat or inner.is_flat,
  }
}

// What it makes of an area of 1, which is negative if it mirrors.
pub fn Frame.area(self) -> F64 { @across.x * @up.y - @across.y * @up.x }

// Whether it keeps circles round, but for rounding.
pub fn Frame.is_even(self) -> Bool {
  (turn, reflection) = @turn_and_reflection()
  (a, b) = (turn.x.abs() + turn.y.abs(), reflection.x.abs() + reflection.y.abs())
  min(a, b) <= max(a, b) * 1e-14
}

// False once a frame has grown past what an SVG viewer can hold, or is no longer a number.
pub fn Frame.is_drawable(self) -> Bool {
  [@origin, @across, @up].all(point => point.x.abs() <= 1e15 and point.y.abs() <= 1e15)
}

// Every linear map is the sum of a scaled turn and a scaled reflection. A circle is stretched most
// where the two agree, and least where they're opposed.
fn Frame.turn_and_reflection(self) -> (Point, Point) {
  turn = Point { x: (@across.x + @up.y) / 2.0, y: (@across.y - @up.x) / 2.0 }
  reflection = Point { x: (@across.x - @up.y) / 2.0, y: (@across.y + @up.x) / 2.0 }
  (turn, reflection)
}

fn Point.length(self) -> F64 { @x.hypot(@y) }
fn Point.degrees(self) -> F64 { @y.atan2(@x).to_degrees() }

// How far apart the frame puts two points.
pub fn Frame.distance(self, a: Point, b: Point) -> F64 { @direction(b.x - a.x, b.y - a.y).length() }

// The most that the frame lengthens a line in any direction.
pub fn Frame.magnification(self) -> F64 {
  (turn, reflection) = @turn_and_reflection()
  turn.length() + reflection.length()
}

// The least that it does, which is 0 if it flattens everything.
pub fn Frame.least_magnification(self) -> F64 {
  (turn, reflection) = @turn_and_reflection()
  (turn.length() - reflection.length()).abs()
}

// How much it enlarges each time in the long run, if it's applied over and over. That's the size of
// its larger eigenvalue.
pub fn Frame.long_run_factor(self) -> F64 {
  mean = (@across.x + @up.y) / 2.0
  spread = mean * mean - @area()
  if spread < 0.0 { @area().sqrt() } else { mean.abs() + spread.sqrt() }
}

pub fn Frame.ellipse(self) -> Ellipse {
  (turn, reflection) = @turn_and_reflection()
  Ellipse {
    long: @magnification(),
    short: @least_magnification(),
    degrees: (turn.degrees() + reflection.degrees()) / 2.0,
  }
}
