// The limits that make every expansion stop.
import ./sketch { MotifId }

pub type ShapeCount = Int where it >= 1

pub const default_shapes: ShapeCount = 50_000
pub const default_depth: Size = 1000

// The page is at depth 0, and a motif copy is one deeper than whatever holds it. A step is one
// visit to a branch, whether or not that draws anything.
pub data Limits { shapes: ShapeCount, depth: Size, steps: Int } where steps >= 0

// A sketch can branch for years within the depth limit and draw nothing, so the shape limit brings
// an allowance of steps. An ordinary sketch takes about five for each shape.
pub fn Limits.new(shapes: ShapeCount = default_shapes, depth: Size = default_depth) -> Limits {
  steps = shapes.saturating_mul(20).saturating_add(1_000_000)  // No run could use up an Int.
  Limits { shapes, depth, steps }
}

// `range` is the range of coordinates that an SVG viewer can hold.
pub type Limit = shapes | depth | steps | range

// For the depth, this is the motif that would have gone deeper. Otherwise, it's the one that was
// being expanded.
pub data Reached { limit: Limit, motif: MotifId }
