// The limits that make every expansion stop.
import ./geometry { Frame }
import ./sketch { MotifId, Shape }

pub type ShapeCount = Int where it >= 1

// SVG's numbers are written to a thousandth of a pixel, so a smaller shape would lose its form.
pub type MinSize = F64 where it >= 0.01

// A shape that's flattened to less than this has no width left in the SVG.
const min_width = 0.001

pub const default_shapes: ShapeCount = 100_000
pub const default_depth: Size = 1000
pub const default_min_size: MinSize = 0.5

pub data Limits {
  shapes: ShapeCount,
  depth: Size,  // The page is at depth 0, and a motif copy is one deeper than whatever holds it.
  steps: Int,  // Each visit to a branch, and each copy of a repeat, is a step.
  min_size: MinSize = default_min_size,  // in pixels
  turn: Size = 1000,  // After this many steps in a row, a repeat makes way for anything larger.
} where steps >= 0

// The last steps, which aren't spent on what only luck could make large.
pub fn Limits.reserve(self) -> Int { @steps / 2 }

// A sketch can branch for years within the depth limit and draw nothing, so the shape limit brings
// an allowance of steps. An ordinary sketch takes about five for each shape.
pub fn Limits.new(
  shapes: ShapeCount = default_shapes,
  depth: Size = default_depth,
  min_size: MinSize = default_min_size,
) -> Limits {
  steps = shapes.saturating_mul(20).saturating_add(1_000_000)  // No run could use up an Int.
  Limits { shapes, depth, steps, min_size }
}

// Whether something that's `size` across in the frame's units could be seen there.
pub fn Limits.is_visible(self, size: F64, frame: Frame) -> Bool {
  @is_large_enough(size * frame.magnification(), size * frame.least_magnification())
}

pub fn Limits.is_large_enough(self, length: F64, width: F64) -> Bool {
  is_at_least(length, @min_size) and is_at_least(width, min_width)
}

// The shape's size in pixels, or none if it's too small to see.
pub fn Limits.visible_size(self, shape: Shape, frame: Frame) -> F64? {
  if not @is_visible(shape.size(), frame) { return none }
  size = shape.size_in(frame)
  if is_at_least(size, @min_size) { size } else { none }
}

// Turning a shape changes the last digits of its size. Without the margin, a symmetric pattern with
// details of exactly the smallest size would keep some of them and lose others.
pub fn is_at_least(size: F64, smallest: F64) -> Bool { size >= smallest * (1.0 - 1e-9) }

// `range` is the range of coordinates that an SVG viewer can hold.
pub type Limit = shapes | depth | steps | range

// The motif is the one with the most copies around the place where the limit was reached.
pub data Reached { limit: Limit, motif: MotifId }
