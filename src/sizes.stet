// How large the shapes of each motif and repeat can be, by one outlook.
//
// A motif's scale doesn't tell: one student draws in units of 1, and another in hundreds.
import graph { Graph }
import ./cluster { Cluster, Link }
import ./contents { Call, Contents }
import ./growth { enlarging_motifs }
import ./hull { Hull }
import ./job { Job }
import ./outlook { Horizon, Outlook }
import ./prospect { Prospect }
import ./series { Series }
import ./site { Site }
import ./sketch { MotifId, Repeat, Sketch }
import ./term { Term }

// A long count can shrink a size past the smallest float, and that mustn't pass for no shapes.
const least_size = 1e-100

pub type Prospects {
  outlook: Outlook,
  families: List<Int>,
  endings: List<Prospect>,
  bodies: List<List<Prospect>>,                        // for each motif, by `Horizon.slot`
  repeats: Map<(Size, Size), Frozen<Series>> = Map(),  // those met so far, by branch and slot
}

pub fn Prospects.new(sketch: Sketch, outlook: Outlook) -> Prospects {
  bodies = sketch.motifs.map(motif => Contents.of(motif.branches, outlook))
  endings = sketch.motifs.map(motif => Contents.of(motif.ending_branches(), outlook))
  holds = Graph.filled_by(bodies.size, (edges, motif) => {
    edges.add_all((bodies[motif].calls + endings[motif].calls).map(call => call.motif))
  })

  has_shape =
    List.filled_by(bodies.size, id => bodies[id].shapes.can_draw or endings[id].shapes.can_draw)
  enlarges = enlarging_motifs(sketch, holds.ancestors(has_shape))
  widest = widest_terms(sketch).map(term => outlook.horizon(term))
  var prospects = Prospects {
    outlook,
    families: sketch.families,
    endings: List.filled(endings.size, Prospect {}),
    bodies: sketch.families.map(family => List.filled(1 + widest[family].slot(), Prospect {})),
  }

  // Each cluster is a set of motifs that can draw each other, and comes after all that it draws.
  // Unlike a family, it leaves out the branches that are switched off.
  for members in holds.strongly_connected_components().to_lists() {
    for motif in members {
      prospects.endings[motif] = prospects.of_contents(endings[motif], motif, Horizon {})
    }

    // Going inward, a family can gain an `until` or a count, and never loses one.
    most = widest[sketch.families[members[0]]]
    for may_end_sooner in [true, false] {
      if may_end_sooner and not most.may_end_sooner { continue }
      for left in 1..=(most.left else 0) {
        for motif in members {
          prospects.settle_counted(
            motif,
            bodies[motif],
            Horizon { left, may_end_sooner },
            members.size == 1,
          )
        }
      }

      prospects.settle(members, bodies, enlarges, Horizon { may_end_sooner })
    }
  }

  prospects
}

// For each family, the longest count that any branch gives it, and an `until` if any gives it one.
fn widest_terms(sketch: Sketch) -> List<Term> {
  var widest = List.filled(sketch.motifs.size, Term {})
  for holder in sketch.motifs {
    for (motif, ends) in holder.mentioned() {
      edit term = widest[sketch.families[motif]]
      term = term.with_until(ends.until)
      if ends.count is some(count) { term.left = max(term.left else 0, count.high) }
    }
  }

  widest
}

pub fn Prospects.of_copy(self, motif: MotifId, term: Term) -> read Prospect {
  if term.has_ended() { return @endings[motif] }
  @bodies[motif][@outlook.horizon(term).slot()]
}

// `site` is inside the repeat.
pub fn Prospects.of_repeat(
  edit self,
  branch_id: Size,
  repeat: Repeat,
  site: Site,
) -> Frozen<Series> {
  horizon = @outlook.horizon(site.term)
  key = (branch_id, horizon.slot())
  if @repeats.get(key) is some(known) { return known }
  first = @of_contents(Contents.of(repeat.branches, @outlook), site.motif, horizon)
  series = Frozen.of(Series(repeat, first))
  @repeats[key] = series
  series
}

// How large the job's largest shape could be, in pixels.
pub fn Prospects.size_of(edit self, job: Job, steps_left: Int) -> F64 {
  site = job.site
  match job.work {
    :motif_copy => @of_copy(site.motif, site.term).size_in(site.frame())
    :rest_of(repeat) => {
      left = repeat.count.pick(site.spot.own) - site.copy_number
      @of_repeat(job.branch_id, repeat, site).size_in(site.frame(), left, reachable: steps_left)
    }
  }
}

fn Prospects.of_contents(self, contents: Contents, holder: MotifId, horizon: Horizon) -> Prospect {
  var found = contents.shapes
  for call in contents.calls {
    inherited = horizon.passed_on(@families[call.motif] == @families[holder])
    found.add(@of_call(call, inherited).zoomed(call.zooms))
  }

  found
}

fn Prospects.of_call(self, call: Call, inherited: Horizon) -> Prospect {
  horizon = Horizon {
    ..inherited,
    may_end_sooner: inherited.may_end_sooner or call.horizon.may_end_sooner,
  }

  var found = if horizon.may_end_sooner { @endings[call.motif] } else { Prospect {} }
  own_most = call.horizon.left else {
    found.add(@of_motif(call.motif, horizon))
    return found
  }

  // The fewest generations may draw the largest shape, by reaching an ending sooner. Joining the
  // ovals of a wide range of counts, for each generation of their holder, would be slow.
  most = min(own_most, horizon.left else own_most)
  for left in min(call.fewest, most)..=most {
    found.add(
      @of_motif(call.motif, Horizon { ..horizon, left }),
      keeps_ovals: most - call.fewest <= 64,
    )
  }

  found
}

fn Prospects.of_motif(self, motif: MotifId, horizon: Horizon) -> read Prospect {
  if horizon.left == 0 { return @endings[motif] }
  @bodies[motif][horizon.slot()]
}

// Works out a motif's prospect from those of its family with fewer generations left.
fn Prospects.settle_counted(
  edit self,
  motif: MotifId,
  body: Contents,
  horizon: Horizon,
  is_alone: Bool,
) {
  var found = @of_contents(body, motif, horizon)
  if found.can_draw { found.size = max(found.size, least_size) }

  // Ovals for every generation of every motif in a large family would take too much memory.
  if not is_alone { found.hull = Hull.round(found.hull.radius) }
  @bodies[motif][horizon.slot()] = found
}

// Works out the prospects of a cluster's members with no count, which are empty until then.
fn Prospects.settle(
  edit self,
  members: [Int],
  bodies: [Contents],
  enlarges: [Bool],
  horizon: Horizon,
) {
  places = Map.of_pairs(List.filled_by(members.size, at => (members[at], at)))
  cluster = Cluster {
    direct: members.map(motif => @of_contents(bodies[motif], motif, horizon)),
    links: members.map(motif => links(bodies[motif], places, horizon)),
    enlarges: members.map(motif => enlarges[motif]),
  }

  for at, prospect in cluster.settled(@outlook) { @bodies[members[at]][horizon.slot()] = prospect }
}

// The calls that stay among the motifs at these `places`, and keep their horizon.
fn links(body: Contents, places: Map<Int, Int>, horizon: Horizon) -> List<Link> {
  body.calls.filter_map(call => {
    keeps_horizon =
      call.horizon.left is none and (horizon.may_end_sooner or not call.horizon.may_end_sooner)
    if not keeps_horizon { return none }
    Link(try places.get(call.motif), call.zooms)
  })
}
