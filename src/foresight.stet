// Judges whether anything in a motif copy, or in the rest of a repeat, could be seen, before it's
// expanded. What could is then put in order by order.stet.
import ./geometry { Frame }
import ./hull { Hull }
import ./job { Job }
import ./limits { Limits }
import ./prospect { Prospect }
import ./series { Series }
import ./site { Site }
import ./sizes { Prospects }
import ./sketch { Repeat, Sketch }

pub type Foresight { limits: Limits, upper_bound: Prospects, has_counts: Bool }

// Past this many pixels, rounding could decide whether a part of something is too small or too
// thin.
const vast = 1e12

// A hull's rounding can add up over a thousand generations.
const allowance = 1.0 + 1e-6

pub fn Foresight.new(sketch: Sketch, limits: Limits) -> Foresight {
  Foresight {
    limits,
    upper_bound: Prospects(sketch, :upper_bound),
    has_counts: sketch.has_counts(),
  }
}

pub fn Foresight.size_of(edit self, job: Job, steps_left: Int) -> F64 {
  @upper_bound.size_of(job, steps_left)
}

// `site` is inside the copy.
pub fn Foresight.of_copy(self, site: Site) -> read Prospect {
  @upper_bound.of_copy(site.motif, site.term)
}

pub fn Foresight.shows_copy(self, site: Site) -> Bool {
  prospect = @of_copy(site)
  frame = site.frame()
  prospect.is_always_followed(frame)
    or (@shows_size(prospect.size, frame) and @shows_hull(prospect.hull, frame))
    or @is_restored(prospect.hull, frame)
}

pub fn Foresight.of_repeat(
  edit self,
  branch_id: Size,
  repeat: Repeat,
  site: Site,
) -> Frozen<Series> {
  @upper_bound.of_repeat(branch_id, repeat, site)
}

// Of a repeat with some copies `left`, returns how many surely come before any that could be seen,
// or none if they all do. While some are `known` to, that saves another search.
pub fn Foresight.unseen(self, series: Series, left: Int, frame: Frame, known: Int) -> Int? {
  if series.first.is_always_followed(frame) { return 0 }
  is_large_enough = @shows_size(series.rough_size(left), frame)
  might_show = match series.measure {
    :size_alone => is_large_enough
    :round_hull => is_large_enough and @shows_hull(series.round_hull(left), frame)
    :sweep(sweep) if not is_large_enough =>
      is_sliver(frame) and @is_restored(sweep.hull(left), frame)
    :sweep(_) if known > 0 => return known
    :sweep(sweep) => return sweep.unseen(left, frame, (hull, at) => @shows_hull(hull, at))
  }

  if might_show { 0 } else { none }
}

// A long count can widen a frame whose width is lost in rounding, so that mustn't end it.
fn Foresight.shows_size(self, size: F64, frame: Frame) -> Bool {
  if @has_counts and size * frame.magnification() > vast { return not frame.is_flat }
  @limits.is_visible(size, frame)
}

fn Foresight.shows_hull(self, hull: Hull, frame: Frame) -> Bool {
  not hull.radius * frame.magnification() <= vast
    or @limits.is_large_enough(
      allowance * hull.size_in(frame),
      allowance * hull.radius * frame.least_magnification(),
    )
}

// Whether the frame is so thin that its width is lost in rounding.
fn is_sliver(frame: Frame) -> Bool {
  not frame.is_flat and frame.least_magnification() * vast < frame.magnification()
}

// Whether a stretch inside such a frame brings a shape back into view.
fn Foresight.is_restored(self, hull: Hull, frame: Frame) -> Bool {
  not hull.is_round()
    and is_sliver(frame)
    and hull.ovals_in(frame).any(oval => @limits.is_visible(1.0, oval))
}
