// Ranks the jobs that are waiting, so that the largest goes first. It has no say in what's too
// small to see, so it only changes a drawing that reaches a limit.
import ./job { Job }
import ./keeper { Rank, rank }
import ./limits { Limits }
import ./sizes { Prospects }
import ./sketch { Sketch }

pub type WorkOrder {
  limits: Limits,
  uncounted: Prospects?,       // With no counts, these would only repeat the upper bound.
  reserve: Prospects? = none,  // Few drawings get that far, so they're worked out only then.
}

pub fn WorkOrder.new(sketch: Sketch, limits: Limits) -> WorkOrder {
  WorkOrder {
    limits,
    uncounted: if sketch.has_counts() { Prospects(sketch, :uncounted) } else { none },
  }
}

// A job is ranked by its largest shape, leaving out any growth that a count still allows.
pub fn WorkOrder.rank_of(edit self, job: Job, upper_bound: F64, steps_left: Int) -> Rank {
  edit uncounted = @uncounted else return rank(upper_bound)
  rank(min(upper_bound, uncounted.size_of(job, steps_left)))
}

pub fn WorkOrder.is_in_reserve(self) -> Bool { @reserve is not none }

pub fn WorkOrder.begin_reserve(edit self, sketch: Sketch) { @reserve = Prospects(sketch, :reserve) }

// A job's priority is its rank, but in the reserve it's no more than the job comes to without luck.
pub fn WorkOrder.priority_of(edit self, job: Job, its_rank: Rank) -> Rank {
  edit reserve = @reserve else return its_rank
  site = job.site
  size = match job.work {
    :motif_copy => reserve.of_copy(site.motif, site.term).size_in(site.frame())
    :rest_of(repeat) => {
      // A long repeat goes by its next copy, or it would never make way for the copies that it has
      // made. If its step is fixed, it still goes before work that's only visible by luck.
      series = reserve.of_repeat(job.branch_id, repeat, site)
      least = if series.step.is_fixed() { @limits.min_size } else { 0.0 }
      max(series.size_of_one_in(site.frame()), least)
    }
  }

  min(its_rank, rank(size))
}
