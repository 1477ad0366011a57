// How large the shapes of some branches can be, and what adjustments make of that.
//
// There are two measures. A size is rough: it takes each stretch at its larger factor. A hull
// follows the directions too, and so can rule out more.
import ./geometry { Frame }
import ./growth { always_flatten }
import ./hull { Hull, empty }
import ./limits { is_at_least }
import ./sketch { Branch, Repeat }
import ./warp { Warp, largest_copy, most_enlarged }

// What some branches could come to, at any depth.
pub data Prospect {
  size: F64 = 0.0,  // of the largest shape, in their own units, or 0 if they have none
  hull: Hull = empty,
  can_draw: Bool = false,    // whether they have a shape that isn't always scaled to 0
  has_growth: Bool = false,  // whether they could lead to a motif that surely grows
}

pub fn Prospect.of_shape(size: F64) -> Prospect {
  Prospect { size, hull: Hull.round(size), can_draw: size > 0.0 }
}

pub fn Prospect.add(edit self, other: Prospect, keeps_ovals: Bool = true) {
  @size = @size.max_ignoring_nan(other.size)
  @can_draw = @can_draw or other.can_draw
  @has_growth = @has_growth or other.has_growth
  if @hull.covers(other.hull) { return }
  @hull = @hull.either(if keeps_ovals { other.hull } else { Hull.round(other.hull.radius) })
}

// How large its largest shape could look.
pub fn Prospect.size_in(self, frame: Frame) -> F64 {
  closer(@size * frame.magnification(), @hull.size_in(frame))
}

// Keeps the rough size where the two only differ by rounding, or the hull's has overflowed.
pub fn closer(rough: F64, by_hull: F64) -> F64 {
  if by_hull.is_nan() or is_at_least(by_hull, rough) { rough } else { by_hull }
}

pub fn Prospect.is_always_followed(self, frame: Frame) -> Bool { @has_growth and not frame.is_flat }

// What a branch's adjustments do to what's inside it, or what a repeat's do to its `copies`.
pub data Zoom {
  rough_factor: F64,  // for the size, with all the copies in it
  warp: Warp,         // for the hull, one copy at a time
  copies: Int? = none,
  is_flat: Bool = false,
}

pub fn Zoom.of_branch(branch: Branch) -> Zoom {
  Zoom {
    rough_factor: most_enlarged(branch.adjustments),
    warp: Warp(branch.adjustments),
    is_flat: always_flatten(branch.adjustments),
  }
}

pub fn Zoom.of_repeat(repeat: Repeat) -> Zoom {
  copies = repeat.count.high
  Zoom {
    rough_factor: largest_copy(most_enlarged(repeat.step), copies),
    warp: Warp(repeat.step),
    copies,
  }
}

pub fn Prospect.zoomed(take self, zooms: [Zoom]) -> Prospect {
  for zoom in zooms {
    @size *= zoom.rough_factor
    @hull = if zoom.copies is some(count) {
      zoom.warp.repeated(@hull, count)
    } else {
      zoom.warp.once(@hull)
    }

    if zoom.is_flat { (@can_draw, @has_growth) = (false, false) }
  }

  self
}
