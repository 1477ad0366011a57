// Which of a sample's motifs surely grow, found by trying every way from a motif back to itself.
import ./samples { Part, Range, Sample, Thing }

fn nearest_to_zero(range: Range) -> F64 { 0.0.clamp(range.low, range.high).abs() }

fn is_ruled_out(part: Part) -> Bool {
  part.weight == 0.0
    or (part.thing is :repeat(run) and run.most == 0)
    or part.tweaks.any(tweak => tweak.verb is :scale | :stretch and tweak.ranges.has(zero))
}

const zero = Range { low: 0.0, high: 0.0 }

// What the parts could draw at any depth, without its being scaled to 0.
fn reachable(sample: Sample, parts: [Part]) -> List<Thing> {
  var found = List<Thing>(), waiting = copy parts
  while waiting.pop() is some(part) {
    if is_ruled_out(part) { continue }
    waiting.extend(part.inner)
    if part.thing is :call(motif) and not found.has(part.thing) {
      waiting.extend(sample.motifs[motif])
    }

    found.push(part.thing)
  }

  found
}

// Whether a way through the parts gets back to the first motif that it's `inside`, and is larger.
fn comes_back_larger(sample: Sample, parts: [Part], inside: List<Int>, so_far: F64) -> Bool {
  parts.any(part => {
    var product = so_far
    for tweak in part.tweaks {
      if tweak.verb is :scale | :stretch {
        product *= tweak.ranges.map(nearest_to_zero).min() else 1.0
      }
    }

    match part.thing {
      :group => comes_back_larger(sample, part.inner, inside, product)
      :call(motif) if motif == inside[0] => product > 1.0 + 1e-9
      :call(motif) if not inside.has(motif) =>
        comes_back_larger(sample, sample.motifs[motif], inside + [motif], product)
      else => false
    }
  })
}

pub fn surely_grows(sample: Sample, motif: Int) -> Bool {
  comes_back_larger(sample, sample.motifs[motif], [motif], 1.0)
    and reachable(sample, sample.motifs[motif]).any(thing => thing is :shape(_))
}

pub fn could_lead_to_growth(sample: Sample, parts: [Part]) -> Bool {
  reachable(sample, parts).any(thing => thing is :call(motif) and surely_grows(sample, motif))
}
