// What adjustments do to a hull, once or over and over.
import ./chance { Amount, Dice }
import ./geometry { Frame }
import ./hull { Hull, empty }
import ./placement { Placement }
import ./sketch { Adjustment }

pub type Warp {
  frame: Frame?,       // none if a turn, scale or stretch has a range
  magnification: F64,  // the most that it lengthens anything
  pub readonly is_even: Bool,
}

pub fn Warp.new(adjustments: [Adjustment]) -> Warp {
  most = most_enlarged(adjustments)
  if warps_by_chance(adjustments) { return Warp.by_chance(most) }
  Warp.fixed(Placement {}.adjusted(adjustments, Dice(0)).frame, most)
}

pub fn Warp.around(self, inner: Warp) -> Warp {
  most = @magnification * inner.magnification
  (some(ours), some(theirs)) = (@frame, inner.frame) else return Warp.by_chance(most)
  Warp.fixed(ours.nested(theirs), most)
}

fn Warp.by_chance(most: F64) -> Warp { Warp { frame: none, magnification: most, is_even: false } }

// The rough factor keeps rounding from making a turn seem to enlarge.
fn Warp.fixed(frame: Frame, rough: F64) -> Warp {
  Warp { frame, magnification: min(rough, frame.magnification()), is_even: frame.is_even() }
}

pub fn Warp.is_fixed(self) -> Bool { @frame is not none }

// Shrinking by less than a trillionth is taken for rounding.
pub fn Warp.shrinks_to_nothing(self) -> Bool {
  @frame is some(frame) and frame.long_run_factor() < 1.0 - 1e-12
}

// After this many steps of such a warp, no float is left.
pub const endless = 1 << 56

fn warps_by_chance(adjustments: [Adjustment]) -> Bool {
  adjustments.any(adjustment => match adjustment {
    :turn(amount) | :scale(amount) => is_range(amount)
    :stretch(x, y) => is_range(x) or is_range(y)
    :move(_, _) | :mirror | :flip | :color(_) | :blend(_, _) | :opacity(_) => false
  })
}

fn is_range(amount: Amount) -> Bool { amount.low != amount.high }

// Takes each range and each stretch at its largest factor.
pub fn most_enlarged(adjustments: [Adjustment]) -> F64 {
  var product = 1.0
  for adjustment in adjustments {
    product *= match adjustment {
      :scale(factor) => factor.largest_magnitude()
      :stretch(x, y) => max(x.largest_magnitude(), y.largest_magnitude())
      :move(_, _) | :turn(_) | :mirror | :flip | :color(_) | :blend(_, _) | :opacity(_) => 1.0
    }
  }

  product
}

// The most that any of `count` copies is larger than the first, if each step enlarges by `factor`.
pub fn largest_copy(factor: F64, count: Int) -> F64 {
  if factor > 1.0 { factor.powi(count - 1) } else { 1.0 }
}

// The frame, unless the factor alone says all that's known of what becomes of this hull.
fn Warp.frame_for(self, hull: Hull) -> Frame? {
  if hull.radius == 0.0 or (@is_even and hull.is_round()) { none } else { @frame }
}

pub fn Warp.once(self, hull: Hull) -> Hull {
  if @frame_for(hull) is some(frame) { hull.through(frame) } else { hull.enlarged(@magnification) }
}

// Copies of a hull, each of which is a step on from the last. There can be a billion, so they're
// judged in blocks that double: the block at position n has the first 2^n copies.
pub type Sweep { blocks: List<Block> }

// `onward` leads from a block's first copy to the one after its last.
data Block { copies: Int, hull: Hull, onward: Frame }

pub fn Sweep.new(first: Hull, step: Frame, count: Int) -> Sweep {
  var block = Block { copies: 1, hull: first, onward: step }
  var blocks: List<Block> = [block]
  while block.copies <= count / 2 {
    decreases count - block.copies

    block = Block {
      copies: 2 * block.copies,
      hull: block.hull.either(block.hull.through(block.onward)),
      onward: block.onward.nested(block.onward),
    }

    blocks.push(block)
  }

  Sweep { blocks }
}

// Returns none if `enlarged` says as much.
pub fn Warp.sweep(self, first: Hull, count: Int) -> Sweep? {
  Sweep(first, try @frame_for(first), count)
}

// A round hull for `count` copies, with this as their step.
pub fn Warp.enlarged(self, first: Hull, count: Int) -> Hull {
  first.enlarged(largest_copy(@magnification, count))
}

pub fn Warp.repeated(self, first: Hull, count: Int) -> Hull {
  @sweep(first, count)?.hull(count) else @enlarged(first, count)
}

// The blocks that make up the first `count` copies, each with the frame that it starts in.
pub fn Sweep.pieces(self, count: Int, start: Frame) -> List<(Hull, Frame)> {
  var found = List<(Hull, Frame)>(), frame = start, left = count
  for block in reverse @blocks {
    if block.copies > left { continue }
    found.push((block.hull, frame))
    frame = frame.nested(block.onward)
    left -= block.copies
  }

  found
}

pub fn Sweep.hull(self, count: Int) -> Hull {
  var all = empty
  for (hull, frame) in @pieces(count, Frame {}) { all = all.either(hull.through(frame)) }
  all
}

// Where the hulls are polygons, a search could have to try every copy. One that goes straight to
// any of a billion copies needs fewer tries than this.
const most_tries = 100

// Returns how many of the first `count` copies surely come before any that `shows`, or none if they
// all do. It moves up to longer blocks while they're empty, and down to shorter ones if they
// aren't.
pub fn Sweep.unseen(self, count: Int, start: Frame, shows: fn(Hull, Frame) -> Bool) -> Int? {
  var passed = 0, frame = start, at = 0
  for _ in 0..most_tries {
    block = @blocks[at]
    if shows(block.hull, frame) {
      if at == 0 { break }
      at -= 1
    } else {
      passed += block.copies
      if passed >= count { return none }
      frame = frame.nested(block.onward)
      at = min(at + 1, @blocks.size - 1)
    }
  }

  passed
}
