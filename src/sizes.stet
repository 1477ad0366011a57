// How large each motif's shapes can be, so that expansion knows when a copy is too small to see.
//
// A motif's scale doesn't tell: one student draws in units of 1, and another in hundreds.
import graph { Graph }
import ./sketch { Adjustment, Branch, MotifId, Sketch }

// What a motif holds directly: its largest shape, and each motif with the most that it's enlarged.
data Contents { largest_shape: F64 = 0.0, motifs: List<(MotifId, F64)> = [] }

// The largest shape that has been found for a motif, and the inner motif that leads to it.
data Best { size: F64, through: MotifId? = none }

// Returns, for each motif, the size in its own units of the largest shape that it can draw at any
// depth. That's 0 if it has no shapes. A motif's copies of itself are left out, since they would
// make the size infinite if they could ever be larger than it is.
pub fn largest_shapes(sketch: Sketch) -> List<F64> {
  all_contents = sketch.motifs.map(motif => {
    var contents = Contents {}
    contents.add(motif.branches, 1.0)
    contents
  })

  // With inner motifs first, only those that contain each other need more than one pass.
  holds =
    Graph.of(all_contents, (edges, contents) => edges.add_all(contents.motifs.map(each => each.0)))
  order = holds.postorder(List.filled_by(all_contents.size, id => id))

  // This is Bellman and Ford's search. A path with no loop has fewer steps than there are motifs.
  var best = all_contents.map(contents => Best { size: contents.largest_shape })
  for _ in 0..best.size {
    var has_changed = false
    for outer in order {
      for (inner, factor) in all_contents[outer].motifs {
        size = factor * best[inner].size
        if size > best[outer].size and not leads_to(best, inner, outer) {
          best[outer] = Best { size, through: inner }
          has_changed = true
        }
      }
    }

    if not has_changed { break }
  }

  best.map(each => each.size)
}

// Whether the path from `start` to its largest shape passes through `target`.
fn leads_to(best: [Best], start: MotifId, target: MotifId) -> Bool {
  var at = start
  for _ in 0..best.size {
    if at == target { return true }
    at = best[at].through else return false
  }

  panic("no path has a loop")
}

fn Contents.add(edit self, branches: [Branch], around: F64) {
  for branch in branches {
    factor = around * most_enlarged(branch.adjustments)
    match branch.content {
      :shape(shape) => @largest_shape = @largest_shape.max_ignoring_nan(factor * shape.size())
      :motif(motif) => @motifs.push((motif, factor))
      :group(inner) => @add(inner, factor)
      :choice(choice) => for at, odds in choice.odds {
        if odds.weight > 0.0 { @add(choice.branches[at..at + 1], factor) }
      }
      :repeat(repeat) => if repeat.count.high > 0 {
        last = most_enlarged(repeat.step).powi(repeat.count.high - 1)
        @add(repeat.branches, factor * last.max_ignoring_nan(1.0))
      }
    }
  }
}

fn most_enlarged(adjustments: [Adjustment]) -> F64 {
  var product = 1.0
  for adjustment in adjustments {
    product *= match adjustment {
      :scale(factor) => factor.largest_magnitude()
      :stretch(x, y) => max(x.largest_magnitude(), y.largest_magnitude())
      :move(_, _) | :turn(_) | :mirror | :flip | :color(_) | :blend(_, _) | :opacity(_) => 1.0
    }
  }

  product
}
