// Measures the copies of a repeat.
import ./geometry { Frame }
import ./hull { Hull }
import ./prospect { Prospect, closer }
import ./sketch { Repeat }
import ./warp { Sweep, Warp, largest_copy, most_enlarged }

pub type Series {
  pub readonly first: Prospect,  // in its own units
  pub readonly step: Warp,
  rough_step: F64,  // what each step multiplies the rough size by
  pub readonly measure: Measure,
}

// What the copies are judged by, besides their rough size.
pub type Measure =
  | size_alone
  | round_hull  // where the step's directions are unknown, or make no difference
  | sweep(Sweep)

pub fn Series.new(repeat: Repeat, take first: Prospect) -> Series {
  step = Warp(repeat.step)
  measure: Measure = if is_short_fork(repeat, step) {
    :size_alone
  } else if step.sweep(first.hull, repeat.count.high) is some(sweep) {
    :sweep(sweep)
  } else {
    :round_hull
  }

  Series { first, step, rough_step: most_enlarged(repeat.step), measure }
}

// This is for the outline's rows. Where only its hull shows that such a repeat is too small, it's
// still "drawn", and each motif copy in it is counted as "too small".
fn is_short_fork(repeat: Repeat, step: Warp) -> Bool {
  step.is_even
    and repeat.count.high <= 8
    and repeat.branches.all(branch => branch.content is :motif(_))
}

// The rough size of the largest among that many copies, in the units of the first.
pub fn Series.rough_size(self, count: Int) -> F64 { @first.size * largest_copy(@rough_step, count) }

pub fn Series.round_hull(self, count: Int) -> Hull { @step.enlarged(@first.hull, count) }

// How large a shape could look in the one copy that has this frame.
pub fn Series.size_of_one_in(self, frame: Frame) -> F64 {
  if @measure is :size_alone { @first.size * frame.magnification() } else { @first.size_in(frame) }
}

// The same for `count` copies, starting with that one. The sweep's rounding grows with its length,
// so it's only asked about the `reachable` ones.
pub fn Series.size_in(self, frame: Frame, count: Int, reachable: Int) -> F64 {
  size = @rough_size(count)

  // An underflow times an overflow isn't a number, and might have been any size.
  if @measure is :size_alone {
    return size.min_ignoring_nan(F64.infinity()) * frame.magnification()
  }

  round = Prospect { size, hull: @round_hull(count) }.size_in(frame)
  :sweep(sweep) = @measure else return round
  sizes = sweep.pieces(min(count, reachable), frame).map(((hull, at)) => hull.size_in(at))
  closer(round, sizes.max() else round)
}
