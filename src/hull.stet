// How large some shapes could look from any frame.
//
// One number can't say, since a stretch around the shapes may undo a stretch inside them. So each
// shape stands for the oval that it makes of a circle, and all those ovals are laid on one center.
import ./geometry { Frame, Point }

// No shape reaches past the radius, or out of the convex hull of the ovals. With no ovals, the hull
// is round. They're shared, because most hulls are only passed on.
pub type Hull { pub readonly radius: F64, ovals: Frozen<Ovals>? = none }

// If they've been widened to a polygon, its sides were spread evenly around the `grid`.
data Ovals { all: List<Frame>, grid: Frame? = none }

// An oval that sticks out of another by no more than this is taken to be inside it.
const rounding = 1.0 + 1e-9

// Past this many ovals, a hull is widened to a polygon that needs half as many.
const most_ovals = 64

pub const empty = Hull { radius: 0.0 }

// Rules nothing out. It stands for any hull whose numbers could overflow.
const boundless = Hull { radius: F64.infinity() }
const largest_radius = 1e100

pub fn Hull.round(radius: F64) -> Hull {
  if radius < largest_radius { Hull { radius } } else { boundless }
}

// The ovals are dropped if their areas could overflow or underflow.
fn Hull.of(take ovals: Ovals, radius: F64) -> Hull {
  is_round = ovals.all is [only] and only.is_even()
  if is_round or not 1.0 / largest_radius < radius < largest_radius { return Hull.round(radius) }
  Hull { radius, ovals: Frozen.of(ovals) }
}

pub fn Hull.is_round(self) -> Bool { @ovals is none }

fn Hull.grid(self) -> Frame? { (try @ovals).grid }

// The ovals as they'd be drawn in the frame.
pub fn Hull.ovals_in(self, frame: Frame) -> List<Frame> {
  ovals = @ovals else return [frame.scaled(@radius)]
  ovals.all.map(oval => frame.nested(oval))
}

// How long the longest shape would be in the frame.
pub fn Hull.size_in(self, frame: Frame) -> F64 {
  most = @radius * frame.magnification()
  ovals = @ovals else return most
  if frame.is_even() { return most }
  var longest = 0.0
  for oval in ovals.all { longest = max(longest, frame.nested(oval).magnification()) }
  min(most, longest)
}

// The hull as it looks from outside the frame.
pub fn Hull.through(self, frame: Frame) -> Hull {
  if @radius == 0.0 { return empty }
  grid = @grid().map(it => frame.nested(it))
  Hull.of(Ovals { all: @ovals_in(frame), grid }, @size_in(frame))
}

// The same, for a frame of which only the magnification is known.
pub fn Hull.enlarged(self, factor: F64) -> Hull {
  if @radius == 0.0 or factor == 0.0 { empty } else { Hull.round(@radius * factor) }
}

pub fn Hull.either(self, other: Hull) -> Hull {
  if @covers(other) { self } else if other.covers(self) { other } else { @joined(other) }
}

// A quick test, which looks at no ovals.
pub fn Hull.covers(self, other: Hull) -> Bool {
  other.radius <= if @is_round() { @radius } else { 0.0 }
}

fn Hull.joined(self, other: Hull) -> Hull {
  var ovals = @ovals_in(Frame {})
  added = other.ovals_in(Frame {}).filter(oval => not ovals.any(outer => holds(outer, oval)))
  if added.is_empty() and other.radius <= @radius { return self }
  ovals.retain(oval => not added.any(outer => holds(outer, oval)))
  ovals.append(added)
  radius = max(@radius, other.radius)
  if ovals.size <= most_ovals {
    return Hull.of(Ovals { all: ovals, grid: @grid() else other.grid() }, radius)
  }

  // Sides in new directions would add to the last polygon's error, so its grid is kept if it can
  // be.
  grid = if (@grid() else other.grid()) is some(last) and suits(last, ovals) {
    last
  } else {
    grid_for(ovals)
  }

  Hull.of(Ovals { all: polygon_around(ovals, grid), grid }, radius)
}

// Undoes the frame, and scales by its area. Unlike undoing alone, that works for a flat one.
fn adjugate(frame: Frame) -> Frame {
  Frame {
    across: Point { x: frame.up.y, y: -frame.across.y },
    up: Point { x: -frame.up.x, y: frame.across.x },
  }
}

// Undoing the outer oval has to leave the inner one within a circle. If they're flat, that only
// shows that they're in line, so their lengths are compared too.
fn holds(outer: Frame, inner: Frame) -> Bool {
  adjugate(outer).nested(inner).magnification() <= outer.area().abs() * rounding
    and inner.magnification() <= outer.magnification() * rounding
}

// A frame in which the ovals are as wide as they're long, so that a thin hull is fitted as closely
// as any.
fn grid_for(ovals: [Frame]) -> Frame {
  longest = ovals.max_by(oval => oval.magnification())?.ellipse() else panic("there are ovals")
  width = reach(ovals, Frame {}.turned(90.0 - longest.degrees))
  Frame {}.turned(longest.degrees).stretched(longest.long, max(width, longest.long * 1e-12))
}

fn suits(grid: Frame, ovals: [Frame]) -> Bool {
  distances = distances_to_sides(ovals, grid)
  distances.all(far => distances.all(near => far < 2.0 * near))
}

const sides = most_ovals / 2
const side_degrees = 180.0 / F64(sides)

fn distances_to_sides(ovals: [Frame], grid: Frame) -> List<F64> {
  undo = adjugate(grid).scaled(1.0 / grid.area())
  List.filled_by(
    sides,
    side => reach(ovals, Frame {}.turned(-F64(side) * side_degrees).nested(undo)),
  )
}

// Returns a flat oval for each pair of opposite corners.
fn polygon_around(ovals: [Frame], grid: Frame) -> List<Frame> {
  (distances, angle) = (distances_to_sides(ovals, grid), side_degrees.to_radians())
  List.filled_by(sides, side => {
    (this, next) = (distances[side], distances[(side + 1) % sides])
    corner = Point { x: this, y: (next - this * angle.cos()) / angle.sin() }
    grid.turned(F64(side) * side_degrees)
      .nested(Frame { across: corner, up: Point { x: 0.0, y: 0.0 } })
  })
}

// How far to the right the ovals reach, when they're drawn in the frame.
fn reach(ovals: [Frame], frame: Frame) -> F64 {
  var farthest = 0.0
  for oval in ovals {
    drawn = frame.nested(oval)
    farthest = max(farthest, drawn.across.x.hypot(drawn.up.x))
  }

  farthest
}
