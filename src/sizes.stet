// How large each motif's shapes can be, so that expansion knows when a copy is too small to see.
//
// A motif's scale doesn't tell: one student draws in units of 1, and another in hundreds.
import graph { Graph }
import ./cluster { Cluster, Link }
import ./contents { Call, Contents }
import ./growth { enlarging_motifs }
import ./hull { Hull, empty }
import ./prospect { Prospect }
import ./series { Series }
import ./sketch { MotifId, Repeat, Sketch }
import ./term { Term }

// A long count can shrink a size past the smallest float, and that mustn't pass for no shapes.
const least_size = 1e-100

// For an `until` whose size doesn't matter.
pub const any_size = 1.0

// Unless it heeds counts, it takes each for an `until`. Then a size has the endings that a count
// could bring, but not the growth that it allows. Unless it's hopeful, a repeat with a range in its
// step counts as one copy, and a family that might grow isn't given its rough size.
pub table Outlook | heeds_counts: Bool | is_hopeful: Bool {
  exact           | true               | true
  uncounted       | false              | true
  modest          | false              | false
}

pub type Prospects {
  outlook: Outlook,
  families: List<Int>,
  endings: List<Prospect>,
  bodies: List<List<Prospect>>,  // for each motif, by `slot`
}

// Tells apart the terms that give a motif's branches different prospects. The size of an `until`
// doesn't matter, since it's taken that any copy under one might end.
pub fn slot(term: Term) -> Size {
  2 * (term.left else 0) + if term.until is none { 0 } else { 1 }
}

pub fn Prospects.new(sketch: Sketch, outlook: Outlook = :exact) -> Prospects {
  bodies = sketch.motifs.map(motif => Contents.of(motif.branches, outlook))
  endings = sketch.motifs.map(motif => Contents.of(motif.ending_branches(), outlook))
  holds = Graph.filled_by(bodies.size, (edges, motif) => {
    edges.add_all((bodies[motif].calls + endings[motif].calls).map(call => call.motif))
  })

  has_shape =
    List.filled_by(bodies.size, id => bodies[id].shapes.can_draw or endings[id].shapes.can_draw)
  enlarges = enlarging_motifs(sketch, holds.ancestors(has_shape))
  widest =
    widest_terms(sketch).map(term => if outlook.heeds_counts { term } else { without_count(term) })
  var prospects = Prospects {
    outlook,
    families: sketch.families,
    endings: List.filled(endings.size, Prospect {}),
    bodies: sketch.families.map(family => List.filled(1 + slot(widest[family]), Prospect {})),
  }

  // Each cluster is a set of motifs that can draw each other, and comes after all that it draws.
  // Unlike a family, it leaves out the branches that are switched off.
  for members in holds.strongly_connected_components().to_lists() {
    for motif in members {
      prospects.endings[motif] = prospects.of_contents(endings[motif], motif, Term {})
    }

    // Going inward, a family can gain an `until` or a count, and never loses one.
    most = widest[sketch.families[members[0]]]
    untils: List<F64?> = if most.until is none { [none] } else { [most.until, none] }
    for until in untils {
      for left in 1..=(most.left else 0) {
        for motif in members {
          prospects.settle_counted(motif, bodies[motif], Term { left, until }, members.size == 1)
        }
      }

      prospects.settle(members, bodies, enlarges, Term { until })
    }
  }

  prospects
}

// For each family, the longest count that any branch gives it, and an `until` if any gives it one.
fn widest_terms(sketch: Sketch) -> List<Term> {
  var widest = List.filled(sketch.motifs.size, Term {})
  for holder in sketch.motifs {
    for (motif, ends) in holder.mentioned() {
      edit term = widest[sketch.families[motif]]
      term = term.with_until(ends.until)
      if ends.count is some(count) { term.left = max(term.left else 0, count.high) }
    }
  }

  widest
}

fn without_count(term: Term) -> Term {
  if term.left is none { term } else { Term { until: any_size } }
}

pub fn Prospects.of_copy(self, motif: MotifId, term: Term) -> read Prospect {
  if term.has_ended() { return @endings[motif] }
  @bodies[motif][slot(if @outlook.heeds_counts { term } else { without_count(term) })]
}

// The repeat is in a copy of `holder` that has this term.
pub fn Prospects.of_repeat(self, repeat: Repeat, holder: MotifId, term: Term) -> Series {
  contents = Contents.of(repeat.branches, @outlook)
  first =
    @of_contents(contents, holder, if @outlook.heeds_counts { term } else { without_count(term) })
  Series(repeat, first)
}

fn Prospects.of_contents(self, contents: Contents, holder: MotifId, term: Term) -> Prospect {
  var found = contents.shapes
  for call in contents.calls {
    inherited = term.passed_on(@families[call.motif] == @families[holder])
    found.add(@of_call(call, inherited).zoomed(call.zooms))
  }

  found
}

fn Prospects.of_call(self, call: Call, inherited: Term) -> Prospect {
  term = inherited.with_until(call.ends.until)
  var found = if term.until is none { Prospect {} } else { @endings[call.motif] }
  count = call.ends.count else {
    found.add(@of_copy(call.motif, term))
    return found
  }

  // The fewest generations may draw the largest shape, by reaching an ending sooner. Joining the
  // ovals of a wide range of counts, for each generation of their holder, would be slow.
  most = min(count.high, term.left else count.high)
  for left in min(count.low, most)..=most {
    found.add(@of_copy(call.motif, Term { ..term, left }), keeps_ovals: most - count.low <= 64)
  }

  found
}

// Works out a motif's prospect from those of its family with fewer generations left.
fn Prospects.settle_counted(edit self, motif: MotifId, body: Contents, term: Term, is_alone: Bool) {
  var found = @of_contents(body, motif, term)
  if found.can_draw { found.size = max(found.size, least_size) }

  // Ovals for every generation of every motif in a large family would take too much memory.
  if not is_alone { found.hull = Hull.round(found.hull.radius) }
  @bodies[motif][slot(term)] = found
}

// Works out the prospects of a cluster's members with no count, which are empty until then.
fn Prospects.settle(edit self, members: [Int], bodies: [Contents], enlarges: [Bool], term: Term) {
  places = Map.of_pairs(List.filled_by(members.size, at => (members[at], at)))
  cluster = Cluster {
    direct: members.map(motif => @of_contents(bodies[motif], motif, term)),
    links: members.map(motif => links(bodies[motif], places, term)),
    enlarges: members.map(motif => enlarges[motif]),
  }

  for at, prospect in cluster.settled(@outlook) { @bodies[members[at]][slot(term)] = prospect }
}

// The calls that stay among the motifs at these `places`, and keep their term.
fn links(body: Contents, places: Map<Int, Int>, term: Term) -> List<Link> {
  body.calls.filter_map(call => {
    has_same_slot = call.ends.count is none and slot(term.with_until(call.ends.until)) == slot(term)
    if not has_same_slot { return none }
    Link(try places.get(call.motif), call.zooms)
  })
}
