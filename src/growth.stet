// Finds the loops of a motif that surely grows, which can't be judged by how small it starts.
//
// That's a motif that can draw a shape, and contains itself by a way that passes through no choice,
// repeat or count, and enlarges it however the ranges on that way turn out.
import graph { Graph }
import ./chance { Amount }
import ./sketch { Adjustment, Branch, MotifId, Sketch }

// A motif that's in every copy of another. Its `gain` is the logarithm of the least that it's
// enlarged, since a product along a long way could overflow.
data SureCopy { motif: MotifId, gain: F64 }

// Each copy on a way gives up this much gain, so that rounding can't make 0.1 × 0.1 × 100 come to
// over 1.
const margin = 1e-12

// Returns, for each motif, whether it has such a way back to itself. The search can be slow, so it
// leaves out the motifs that lead to no shape.
pub fn enlarging_motifs(sketch: Sketch, leads_to_shape: [Bool]) -> List<Bool> {
  enlarge_themselves(List.filled_by(sketch.motifs.size, id => {
    if leads_to_shape[id] { sure_copies(sketch.motifs[id].branches, 0.0) } else { [] }
  }))
}

// Whether the adjustments always scale by 0, in one direction or both.
pub fn always_flatten(adjustments: [Adjustment]) -> Bool {
  adjustments.any(adjustment => smaller_factor(adjustment, Amount.largest_magnitude) == 0.0)
}

fn sure_copies(branches: [Branch], around: F64) -> List<SureCopy> {
  var found = List<SureCopy>()
  for branch in branches {
    var gain = around
    for adjustment in branch.adjustments {
      gain += smaller_factor(adjustment, Amount.smallest_magnitude).ln()
    }

    match branch.content {
      :motif(motif) => if branch.ends.count is none {
        found.push(SureCopy { motif, gain: gain - margin })
      }
      :group(inner) => found.append(sure_copies(inner, gain))
      :shape(_) | :choice(_) | :repeat(_) => {}
    }
  }

  found
}

fn smaller_factor(adjustment: Adjustment, magnitude: fn(Amount) -> F64) -> F64 {
  match adjustment {
    :scale(factor) => magnitude(factor)
    :stretch(x, y) => min(magnitude(x), magnitude(y))
    :move(_, _) | :turn(_) | :mirror | :flip | :color(_) | :blend(_, _) | :opacity(_) => 1.0
  }
}

// Returns, for each motif, whether its sure copies lead back to it with a gain.
//
// A family is a set of motifs that contain each other. If one loop in it gains, each member can go
// round that often enough to come back larger. If none does, a best way meets no motif twice, so
// the best gains stop rising before there has been a round for every member.
fn enlarge_themselves(by_motif: [List<SureCopy>]) -> List<Bool> {
  families = Graph
    .of(by_motif, (edges, copies) => {
      for inner in copies {
        if inner.gain > -F64.infinity() { edges.add(inner.motif) }
      }
    })
    .strongly_connected_components()

  var best = List.filled(by_motif.size, 0.0)
  is_rising = families.to_lists().map(family => {
    for _ in 0..family.size {
      var has_risen = false
      for motif in family {
        for inner in by_motif[motif] {
          gain = inner.gain + best[inner.motif]
          if families.labels[inner.motif] == families.labels[motif] and gain > best[motif] {
            best[motif] = gain
            has_risen = true
          }
        }
      }

      if not has_risen { return false }
    }

    true
  })

  families.labels.map(family => is_rising[family])
}
