// How large each motif's shapes can be, so that expansion knows when a copy is too small to see.
//
// A motif's scale doesn't tell: one student draws in units of 1, and another in hundreds.
import graph { Graph }
import ./growth { always_flatten, enlarging_motifs }
import ./sketch { Adjustment, Branch, Ends, MotifId, Repeat, Sketch }
import ./term { Term }

// What some branches could come to, at any depth.
pub data Prospect {
  size: F64 = 0.0,           // of the largest shape, in their own units, or 0 if they have none
  can_draw: Bool = false,    // whether they have a shape that isn't always scaled to 0
  has_growth: Bool = false,  // whether they could lead to a motif that surely grows
}

// The most that something is enlarged, and whether it's always scaled to 0.
data Zoom { factor: F64 = 1.0, is_flat: Bool = false }

// A branch that draws a motif.
data Call { motif: MotifId, ends: Ends, zoom: Zoom }

// What some branches hold directly.
data Contents { shapes: Prospect = Prospect {}, calls: List<Call> = [] }

// A long count can shrink a size past the smallest float, and that mustn't pass for no shapes.
const least_size = 1e-100

// For an `until` whose size doesn't matter.
const any_size = 1.0

pub type Prospects {
  heeds_counts: Bool,
  families: List<Int>,
  endings: List<Prospect>,
  bodies: List<List<Prospect>>,  // for each motif, by `slot`
}

// Tells apart the terms that give a motif's branches different prospects. The size of an `until`
// doesn't matter, since it's taken that any copy under one might end.
pub fn slot(term: Term) -> Size {
  2 * (term.left else 0) + if term.until is none { 0 } else { 1 }
}

// Unless it heeds counts, it takes each for an `until`. Then a size has the endings that a count
// could bring, but not the growth that it allows.
pub fn Prospects.new(sketch: Sketch, heeds_counts: Bool = true) -> Prospects {
  bodies = sketch.motifs.map(motif => Contents.of(motif.branches, heeds_counts))
  endings = sketch.motifs.map(motif => Contents.of(motif.ending_branches(), heeds_counts))
  holds = Graph.filled_by(bodies.size, (edges, motif) => {
    edges.add_all((bodies[motif].calls + endings[motif].calls).map(call => call.motif))
  })

  has_shape =
    List.filled_by(bodies.size, id => bodies[id].shapes.can_draw or endings[id].shapes.can_draw)
  enlarges = enlarging_motifs(sketch, holds.ancestors(has_shape))
  widest = widest_terms(sketch).map(term => if heeds_counts { term } else { without_count(term) })
  var prospects = Prospects {
    heeds_counts,
    families: sketch.families,
    endings: List.filled(endings.size, Prospect {}),
    bodies: sketch.families.map(family => List.filled(1 + slot(widest[family]), Prospect {})),
  }

  // Each cluster is a set of motifs that can draw each other, and comes after all that it draws.
  // Unlike a family, it leaves out the branches that are switched off.
  for cluster in holds.strongly_connected_components().to_lists() {
    for motif in cluster {
      prospects.endings[motif] = prospects.of_contents(endings[motif], motif, Term {})
    }

    // Going inward, a family can gain an `until` or a count, and never loses one.
    most = widest[sketch.families[cluster[0]]]
    untils: List<F64?> = if most.until is none { [none] } else { [most.until, none] }
    for until in untils {
      for left in 1..=(most.left else 0) {
        for motif in cluster {
          prospects.settle_counted(motif, bodies[motif], Term { left, until })
        }
      }

      prospects.settle(cluster, bodies, enlarges, Term { until })
    }
  }

  prospects
}

// For each family, the longest count that any branch gives it, and an `until` if any gives it one.
fn widest_terms(sketch: Sketch) -> List<Term> {
  var widest = List.filled(sketch.motifs.size, Term {})
  for holder in sketch.motifs {
    for (motif, ends) in holder.mentioned() {
      edit term = widest[sketch.families[motif]]
      term = term.with_until(ends.until)
      if ends.count is some(count) { term.left = max(term.left else 0, count.high) }
    }
  }

  widest
}

fn without_count(term: Term) -> Term {
  if term.left is none { term } else { Term { until: any_size } }
}

pub fn Prospects.of_copy(self, motif: MotifId, term: Term) -> Prospect {
  if term.has_ended() { return @endings[motif] }
  @bodies[motif][slot(if @heeds_counts { term } else { without_count(term) })]
}

// The branches are in a copy of `holder` that has this term.
pub fn Prospects.of_branches(self, branches: [Branch], holder: MotifId, term: Term) -> Prospect {
  contents = Contents.of(branches, @heeds_counts)
  @of_contents(contents, holder, if @heeds_counts { term } else { without_count(term) })
}

fn Prospects.of_contents(self, contents: Contents, holder: MotifId, term: Term) -> Prospect {
  var found = contents.shapes
  for call in contents.calls {
    inherited = term.passed_on(@families[call.motif] == @families[holder])
    found = found.either(@of_call(call, inherited).zoomed(call.zoom))
  }

  found
}

fn Prospects.of_call(self, call: Call, inherited: Term) -> Prospect {
  term = inherited.with_until(call.ends.until)
  var found = if term.until is none { Prospect {} } else { @endings[call.motif] }
  count = call.ends.count else return found.either(@of_copy(call.motif, term))

  // The fewest generations may draw the largest shape, by reaching an ending sooner.
  most = min(count.high, term.left else count.high)
  for left in min(count.low, most)..=most {
    found = found.either(@of_copy(call.motif, Term { ..term, left }))
  }

  found
}

// Works out a motif's prospect from those of its family with fewer generations left.
fn Prospects.settle_counted(edit self, motif: MotifId, body: Contents, term: Term) {
  var found = @of_contents(body, motif, term)
  if found.can_draw { found.size = max(found.size, least_size) }
  @bodies[motif][slot(term)] = found
}

// Works out the prospects of a cluster's motifs with no count, which are empty until then.
fn Prospects.settle(edit self, cluster: [Int], bodies: [Contents], enlarges: [Bool], term: Term) {
  places = Map.of_pairs(List.filled_by(cluster.size, at => (cluster[at], at)))
  direct = cluster.map(motif => @of_contents(bodies[motif], motif, term))
  links = cluster.map(motif => bodies[motif].calls.filter_map(call => {
    has_same_slot = call.ends.count is none and slot(term.with_until(call.ends.until)) == slot(term)
    if call.motif == motif or not has_same_slot { return none }
    (try places.get(call.motif), call.zoom)
  }))

  leads = Graph.of(links, (edges, its_links) => {
    for (other, zoom) in its_links {
      if not zoom.is_flat { edges.add(other) }
    }
  })

  can_draw = leads.ancestors(direct.map(each => each.can_draw))
  has_growth = leads.ancestors(
    List.filled_by(
      cluster.size,
      at => direct[at].has_growth or (enlarges[cluster[at]] and can_draw[at]),
    )
  )

  for at, size in spread(direct.map(each => each.size), links) {
    @bodies[cluster[at]][slot(term)] = Prospect {
      size,
      can_draw: can_draw[at],
      has_growth: has_growth[at],
    }
  }
}

// Passes the sizes of a cluster's motifs along the links between them.
//
// A loop of motifs that enlarges would make the size infinite. Leaving out just the paths that meet
// a motif twice takes exponential time, so this follows every path that's no longer than one
// through all of them. That misses no path without a loop.
fn spread(direct: [F64], links: [List<(Int, Zoom)>]) -> List<F64> {
  var sizes = copy direct
  for _ in 1..direct.size {
    one_deeper = List.filled_by(direct.size, at => {
      var size = direct[at]
      for (other, zoom) in links[at] { size = size.max_ignoring_nan(zoom.factor * sizes[other]) }
      size
    })

    if one_deeper == sizes { break }
    sizes = one_deeper
  }

  sizes
}

fn Prospect.either(self, other: Prospect) -> Prospect {
  Prospect {
    size: @size.max_ignoring_nan(other.size),
    can_draw: @can_draw or other.can_draw,
    has_growth: @has_growth or other.has_growth,
  }
}

fn Prospect.zoomed(self, zoom: Zoom) -> Prospect {
  Prospect {
    size: zoom.factor * @size,
    can_draw: @can_draw and not zoom.is_flat,
    has_growth: @has_growth and not zoom.is_flat,
  }
}

// The most that any of `count` copies is larger than the first.
pub fn growth(repeat: Repeat, count: Int) -> F64 {
  most_enlarged(repeat.step).powi(count - 1).max_ignoring_nan(1.0)
}

fn Contents.of(branches: [Branch], heeds_counts: Bool) -> Contents {
  var contents = Contents {}
  contents.add(branches, Zoom {})
  for edit call in contents.calls {
    if not heeds_counts and call.ends.count is not none { call.ends = Ends { until: any_size } }
  }

  contents
}

fn Contents.add(edit self, branches: [Branch], around: Zoom) {
  for branch in branches {
    zoom = Zoom {
      factor: around.factor * most_enlarged(branch.adjustments),
      is_flat: around.is_flat or always_flatten(branch.adjustments),
    }

    match branch.content {
      :shape(shape) => {
        own = Prospect { size: shape.size(), can_draw: shape.size() > 0.0 }
        @shapes = @shapes.either(own.zoomed(zoom))
      }
      :motif(motif) => @calls.push(Call { motif, ends: branch.ends, zoom })
      :group(inner) => @add(inner, zoom)
      :choice(choice) => for at, odds in choice.odds {
        if odds.weight > 0.0 { @add(choice.branches[at..at + 1], zoom) }
      }
      :repeat(repeat) => if repeat.count.high > 0 {
        @add(repeat.branches, Zoom {
          ..zoom,
          factor: zoom.factor * growth(repeat, repeat.count.high),
        })
      }
    }
  }
}

fn most_enlarged(adjustments: [Adjustment]) -> F64 {
  var product = 1.0
  for adjustment in adjustments {
    product *= match adjustment {
      :scale(factor) => factor.largest_magnitude()
      :stretch(x, y) => max(x.largest_magnitude(), y.largest_magnitude())
      :move(_, _) | :turn(_) | :mirror | :flip | :color(_) | :blend(_, _) | :opacity(_) => 1.0
    }
  }

  product
}
