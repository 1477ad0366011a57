// Judges a motif copy, or the rest of a repeat, before it's expanded: whether anything in it could
// be seen, and the size that it waits its turn by.
import ./geometry { Frame }
import ./hull { Hull }
import ./job { Job }
import ./limits { Limits }
import ./outlook { Outlook }
import ./prospect { Prospect }
import ./series { Series }
import ./site { Site }
import ./sizes { Prospects }
import ./sketch { Repeat, Sketch }

pub type Foresight {
  limits: Limits,
  exact: Prospects,
  uncounted: Prospects?,                                 // if the sketch has any counts
  modest: Prospects? = none,                             // once the steps are down to their reserve
  repeats: Map<(Size, Size), Frozen<Forecast>> = Map(),  // by branch and `Horizon.slot`
}

// A repeat, by each of the prospects.
pub type Forecast { pub readonly exact: Series, uncounted: Series?, modest: Series? }

// Past this many pixels, rounding could decide whether a part of something is too small or too
// thin.
const vast = 1e12

// A hull's rounding can add up over a thousand generations.
const allowance = 1.0 + 1e-6

pub fn Foresight.new(sketch: Sketch, limits: Limits) -> Foresight {
  Foresight {
    limits,
    exact: Prospects(sketch, :upper_bound),
    uncounted: if sketch.has_counts() { Prospects(sketch, :uncounted) } else { none },
  }
}

// `site` is inside the copy.
pub fn Foresight.of_copy(self, site: Site) -> read Prospect {
  @exact.of_copy(site.motif, site.term)
}

pub fn Foresight.shows_copy(self, site: Site) -> Bool {
  prospect = @of_copy(site)
  frame = site.frame()
  prospect.is_always_followed(frame)
    or (@shows_size(prospect.size, frame) and @shows_hull(prospect.hull, frame))
    or @is_restored(prospect.hull, frame)
}

// This leaves out any growth that a count still allows.
pub fn Foresight.size_of_copy(self, site: Site) -> F64 {
  size = @of_copy(site).size_in(site.frame())
  uncounted = @uncounted else return size
  min(size, uncounted.of_copy(site.motif, site.term).size_in(site.frame()))
}

pub fn Foresight.of_repeat(
  edit self,
  branch_id: Size,
  repeat: Repeat,
  site: Site,
) -> Frozen<Forecast> {
  @repeats.get_or_insert_by(
    (branch_id, Outlook.upper_bound.horizon(site.term).slot()),
    () => Frozen.of(Forecast {
      exact: @exact.of_repeat(repeat, site.motif, site.term),
      uncounted: @uncounted?.of_repeat(repeat, site.motif, site.term),
      modest: @modest?.of_repeat(repeat, site.motif, site.term),
    }),
  )
}

// Of a repeat with some copies `left`, returns how many surely come before any that could be seen,
// or none if they all do. While some are `known` to, that saves another search.
pub fn Foresight.unseen(self, series: Series, left: Int, frame: Frame, known: Int) -> Int? {
  if series.first.is_always_followed(frame) { return 0 }
  is_large_enough = @shows_size(series.rough_size(left), frame)
  might_show = match series.measure {
    :size_alone => is_large_enough
    :round_hull => is_large_enough and @shows_hull(series.round_hull(left), frame)
    :sweep(sweep) if not is_large_enough =>
      is_sliver(frame) and @is_restored(sweep.hull(left), frame)
    :sweep(_) if known > 0 => return known
    :sweep(sweep) => return sweep.unseen(left, frame, (hull, at) => @shows_hull(hull, at))
  }

  if might_show { 0 } else { none }
}

// The size of the rest of a repeat, of which there are only steps to reach so many copies.
pub fn Forecast.size(self, left: Int, reachable: Int, frame: Frame) -> F64 {
  size = @exact.size_in(frame, left, reachable)
  min(size, @uncounted?.size_in(frame, left, reachable) else size)
}

pub fn Foresight.is_modest(self) -> Bool { @modest is not none }

// Few drawings need the modest sizes, so they aren't worked out until this is called.
pub fn Foresight.turn_modest(edit self, sketch: Sketch) {
  @modest = Prospects(sketch, :reserve)
  @repeats.clear()
}

// How large a motif copy, or the `rest` of a repeat, is without counting on luck.
pub fn Foresight.modest_size(edit self, job: Job) -> F64? {
  if not @is_modest() { return none }
  (site, frame) = (job.site, job.site.frame())
  :rest_of(repeat) =
    job.work else return (try @modest).of_copy(site.motif, site.term).size_in(frame)
  forecast = @of_repeat(job.branch_id, repeat, site)
  series = try forecast.modest

  // A long repeat goes by its next copy, or it would never make way for the copies that it has
  // made. If its step is fixed, it still goes before work that's only visible by luck.
  max(series.size_of_one_in(frame), if series.step.is_fixed() { @limits.min_size } else { 0.0 })
}

fn Foresight.shows_size(self, size: F64, frame: Frame) -> Bool {
  if @uncounted is not none and size * frame.magnification() > vast { return not frame.is_flat }
  @limits.is_visible(size, frame)
}

fn Foresight.shows_hull(self, hull: Hull, frame: Frame) -> Bool {
  not hull.radius * frame.magnification() <= vast
    or @limits.is_large_enough(
      allowance * hull.size_in(frame),
      allowance * hull.radius * frame.least_magnification(),
    )
}

// Whether the frame is so thin that its width is lost in rounding.
fn is_sliver(frame: Frame) -> Bool {
  not frame.is_flat and frame.least_magnification() * vast < frame.magnification()
}

// Whether a stretch inside such a frame brings a shape back into view.
fn Foresight.is_restored(self, hull: Hull, frame: Frame) -> Bool {
  not hull.is_round()
    and is_sliver(frame)
    and hull.ovals_in(frame).any(oval => @limits.is_visible(1.0, oval))
}
