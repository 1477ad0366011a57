// Which of a sample's motifs surely grow, found by trying every way from a motif back to itself.
import ./model_ends { Kind, kinds_made, parts_of }
import ./samples { Part, Range, Sample }

fn nearest_to_zero(range: Range) -> F64 { 0.0.clamp(range.low, range.high).abs() }

fn is_ruled_out(part: Part) -> Bool {
  part.is_switched_off()
    or part.tweaks.any(tweak => tweak.verb is :scale | :stretch and tweak.ranges.has(zero))
}

const zero = Range { low: 0.0, high: 0.0 }

data Reach { kinds: Set<Kind> = Set(), has_shape: Bool = false }

// What the parts could draw at any depth, without its being scaled to 0.
fn reachable(sample: Sample, parts: [Part], holder: Kind) -> Reach {
  var found = Reach {}, waiting = parts.map(part => (copy part, holder))
  while waiting.pop() is some((part, around)) {
    if is_ruled_out(part) { continue }
    waiting.append(part.inner.map(inner => (copy inner, around)))
    if part.thing is :shape(_) { found.has_shape = true }
    for kind in kinds_made(sample, part, around) {
      if found.kinds.has(kind) { continue }
      found.kinds.add(kind)
      waiting.append(parts_of(sample, kind).map(inner => (copy inner, kind)))
    }
  }

  found
}

// Whether a way through the parts gets back to the first motif that it's `inside`, and is larger.
fn comes_back_larger(sample: Sample, parts: [Part], inside: List<Int>, so_far: F64) -> Bool {
  parts.any(part => {
    var product = so_far
    for tweak in part.tweaks {
      if tweak.verb is :scale | :stretch {
        product *= tweak.ranges.map(nearest_to_zero).min() else 1.0
      }
    }

    match part.thing {
      :group => comes_back_larger(sample, part.inner, inside, product)
      :call(_) if part.count is not none => false
      :call(motif) if motif == inside[0] => product > 1.0 + 1e-9
      :call(motif) if not inside.has(motif) =>
        comes_back_larger(sample, sample.motifs[motif], inside + [motif], product)
      else => false
    }
  })
}

pub fn surely_grows(sample: Sample, kind: Kind) -> Bool {
  kind.left is none
    and comes_back_larger(sample, sample.motifs[kind.motif], [kind.motif], 1.0)
    and reachable(sample, sample.motifs[kind.motif], kind).has_shape
}

pub fn could_lead_to_growth(sample: Sample, parts: [Part], holder: Kind = Kind {}) -> Bool {
  reachable(sample, parts, holder).kinds.any(kind => surely_grows(sample, kind))
}
