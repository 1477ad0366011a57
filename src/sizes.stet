// How large each motif's shapes can be, so that expansion knows when a copy is too small to see.
//
// A motif's scale doesn't tell: one student draws in units of 1, and another in hundreds.
import graph { Graph }
import ./sketch { Adjustment, Branch, MotifId, Repeat, Sketch }

// What a motif holds directly: its largest shape, and each motif with the most that it's enlarged.
data Contents { largest_shape: F64 = 0.0, motifs: List<(MotifId, F64)> = [] }

// Returns, for each motif, the size in its own units of the largest shape that it can draw at any
// depth. That's 0 if it has no shapes.
//
// A loop of motifs that enlarges would make the size infinite. Leaving out just the paths that meet
// a motif twice takes exponential time, so among motifs that contain each other, this follows every
// path that's no longer than one through all of them. That misses no path without a loop.
pub fn largest_shapes(sketch: Sketch) -> List<F64> {
  all_contents = sketch.motifs.map(motif => {
    var contents = Contents {}
    contents.add(motif.branches, 1.0)
    contents
  })

  holds =
    Graph.of(all_contents, (edges, contents) => edges.add_all(contents.motifs.map(each => each.0)))

  // Each family is a set of motifs that contain each other, and comes after all that it contains.
  var sizes = List.filled(all_contents.size, 0.0)
  for family in holds.strongly_connected_components().to_lists() {
    for _ in 0..family.size {
      one_deeper = family.map(motif => all_contents[motif].largest(sizes, except: motif))
      if one_deeper == family.map(motif => sizes[motif]) { break }
      for at, motif in family { sizes[motif] = one_deeper[at] }
    }
  }

  sizes
}

// Returns the size of the largest shape in one copy of a repeat, in that copy's units. `sizes` are
// those of the motifs.
pub fn largest_in_a_copy(repeat: Repeat, sizes: [F64]) -> F64 {
  var contents = Contents {}
  contents.add(repeat.branches, 1.0)
  contents.largest(sizes)
}

// The most that any of `count` copies is larger than the first.
pub fn growth(repeat: Repeat, count: Int) -> F64 {
  most_enlarged(repeat.step).powi(count - 1).max_ignoring_nan(1.0)
}

// The largest shape, given the `sizes` of the motifs.
fn Contents.largest(self, sizes: [F64], except: MotifId? = none) -> F64 {
  var size = @largest_shape
  for (motif, factor) in @motifs {
    if motif != except { size = size.max_ignoring_nan(factor * sizes[motif]) }
  }

  size
}

fn Contents.add(edit self, branches: [Branch], around: F64) {
  for branch in branches {
    factor = around * most_enlarged(branch.adjustments)
    match branch.content {
      :shape(shape) => @largest_shape = @largest_shape.max_ignoring_nan(factor * shape.size())
      :motif(motif) => @motifs.push((motif, factor))
      :group(inner) => @add(inner, factor)
      :choice(choice) => for at, odds in choice.odds {
        if odds.weight > 0.0 { @add(choice.branches[at..at + 1], factor) }
      }
      :repeat(repeat) => if repeat.count.high > 0 {
        @add(repeat.branches, factor * growth(repeat, repeat.count.high))
      }
    }
  }
}

fn most_enlarged(adjustments: [Adjustment]) -> F64 {
  var product = 1.0
  for adjustment in adjustments {
    product *= match adjustment {
      :scale(factor) => factor.largest_magnitude()
      :stretch(x, y) => max(x.largest_magnitude(), y.largest_magnitude())
      :move(_, _) | :turn(_) | :mirror | :flip | :color(_) | :blend(_, _) | :opacity(_) => 1.0
    }
  }

  product
}
