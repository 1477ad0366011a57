// The order in which expansion takes a sample's steps: a whole motif copy at a time, and of those
// that are waiting, the largest. It's only for samples whose motifs don't grow, and whose repeats
// are too short to be put aside.
import ./model { Visit }
import ./model_ends { Kind, parts_of }
import ./model_matrix { fixed_matrix }
import ./model_outline { Step }
import ./model_sizes { largest, ovals_of_copy }
import ./samples { Part, Sample, changed, flattened }

fn rewritten(sample: Sample, change: fn(Part) -> Part) -> Sample {
  Sample {
    motifs: sample.motifs.map(parts => changed(parts, change)),
    endings: Map.of_pairs(sample.endings.map((motif, parts) => (motif, changed(parts, change)))),
  }
}

// A copy is sized as if it could end in any generation, whatever its `until` is.
fn with_count_as_until(part: Part) -> Part {
  if part.count is none { part } else { Part { ..part, count: none, until: 1.0 } }
}

fn with_ranged_repeat_as_one_copy(part: Part) -> Part {
  is_ranged = part.thing is :repeat(run) and fixed_matrix(run.step) is none
  if is_ranged and not part.is_switched_off() { Part { ..part, thing: :group } } else { part }
}

fn without_count(kind: Kind) -> Kind {
  if kind.left is none or kind.left == 0 {
    kind
  } else {
    Kind { motif: kind.motif, has_until: true }
  }
}

// Sizes are compared to about seven digits.
fn size_of_copy(sample: Sample, kind: Kind, visit: Visit) -> F32 {
  zoom = visit.path.oval()
  rough = largest(sample, parts_of(sample, kind), kind, [kind]) * zoom.long
  longest = ovals_of_copy(sample, kind).map(oval => zoom.matrix.times(oval).long()).max() else 0.0
  F32(min(rough, longest))
}

// A copy's size before the steps are down to their reserve and after, and every step inside it.
data Waiting { size: F32, size_in_reserve: F32, inside: List<Step> }

// Takes the steps in source order, and the most that are `allowed`, half of which are the reserve.
pub fn in_order_of_work(sample: Sample, all: [Step], allowed: Int) -> List<Step> {
  uncounted = rewritten(sample, with_count_as_until)
  reserved = rewritten(uncounted, with_ranged_repeat_as_one_copy)

  // Each copy of a repeat is a step too, which comes just before its first branch.
  firsts = flattened((sample.motifs + sample.endings.values()).join([]))
    .filter(part => part.thing is :repeat(_))
    .map(part => part.inner[0].id)

  var done = List<Step>(), waiting = List<Waiting>(), inside = copy all
  while inside.first()?.depth() is some(depth) {
    for at, step in inside {
      if step.depth() > depth { continue }
      visit = step.visit
      done.append(List.filled(if firsts.has(visit.id) { 2 } else { 1 }, step))

      later = inside[at + 1..]
      count = later.find_where(other => other.depth() == depth) else later.size
      if count == 0 { continue }
      kind = without_count(visit.kind)
      size = min(size_of_copy(sample, visit.kind, visit), size_of_copy(uncounted, kind, visit))
      size_in_reserve = min(size, size_of_copy(reserved, kind, visit))
      waiting.push(Waiting { size, size_in_reserve, inside: later[..count] })
    }

    // The reserve only begins once a motif copy is finished.
    is_in_reserve = depth > 0 and allowed - done.size < allowed / 2
    next = waiting.find_max_by(each => if is_in_reserve { each.size_in_reserve } else { each.size })
      else break
    inside = waiting.remove(next).inside
  }

  done
}
