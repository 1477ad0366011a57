// How large the shapes in a part of a sample could be, found by listing every one of them.
import ./model { own_size }
import ./model_ends { Kind, kinds_made, motifs_inside, parts_of }
import ./model_matrix { Matrix, fixed_matrix, scale }
import ./samples { Part, Sample, Tweak, changed }

pub fn most_enlarged(tweaks: [Tweak]) -> F64 {
  var product = 1.0
  for tweak in tweaks {
    if tweak.verb is :scale | :stretch {
      product *= tweak.ranges.map(range => max(range.low.abs(), range.high.abs())).max() else 1.0
    }
  }

  product
}

// The largest shape that the parts could draw, by every path that meets no kind of copy twice.
// Under a count that's every path, since each generation is another kind.
pub fn largest(sample: Sample, parts: [Part], holder: Kind, inside: List<Kind>) -> F64 {
  sizes = parts.filter(part => not part.is_switched_off()).map(part => {
    size = match part.thing {
      :shape(figure) => own_size(figure)
      :call(_) => kinds_made(sample, part, holder)
          .filter(kind => not inside.has(kind))
          .map(kind => largest(sample, parts_of(sample, kind), kind, inside + [kind]))
          .max()
        else 0.0
      :repeat(run) => {
        growths = List.filled_by(run.most, index => most_enlarged(run.step).powi(index))
        (growths.max() else 0.0) * largest(sample, part.inner, holder, inside)
      }
      :group | :choose | :blank => largest(sample, part.inner, holder, inside)
    }

    size * most_enlarged(part.tweaks)
  })

  sizes.max() else 0.0
}

fn longest(ovals: [Matrix]) -> F64 { ovals.map(oval => oval.long()).max() else 0.0 }

// After a range, an oval might lie any way.
fn tweaked(ovals: [Matrix], tweaks: [Tweak]) -> List<Matrix> {
  matrix = fixed_matrix(tweaks) else return [scale(longest(ovals) * most_enlarged(tweaks))]
  ovals.map(oval => matrix.times(oval))
}

// What each shape that the parts could draw makes of a circle of its own size.
pub fn ovals_of_parts(
  sample: Sample,
  parts: [Part],
  holder: Kind,
  of_copy: fn(Kind) -> List<Matrix>,
) -> List<Matrix> {
  parts.flat_map(part => {
    var inner = ovals_of_parts(sample, part.inner, holder, of_copy)
    if part.is_switched_off() { return [] }
    match part.thing {
      :shape(figure) => inner = [scale(own_size(figure))]
      :call(_) => inner = kinds_made(sample, part, holder).flat_map(of_copy)
      :repeat(run) => {
        var lap = replace(edit inner, [])
        for _ in 0..run.most {
          inner.extend(lap)
          lap = tweaked(lap, run.step)
        }

        if fixed_matrix(run.step) is none { inner = [scale(longest(inner))] }
      }
      :group | :choose | :blank => {}
    }

    tweaked(inner, part.tweaks)
  })
}

// The motifs that could be drawn inside this one.
fn drawn_inside(sample: Sample, motif: Int) -> Set<Int> {
  motifs_inside(sample, motif, part => not part.is_switched_off())
}

// What each way from a copy straight back to one of its own kind makes of a circle.
fn ways_back(sample: Sample, kind: Kind) -> List<Matrix> {
  without_shapes = changed(parts_of(sample, kind), part => {
    if part.thing is :shape(_) { Part { ..part, thing: :blank } } else { part }
  })

  ovals_of_parts(sample, without_shapes, kind, inner => {
    if inner == kind { [scale(1.0)] } else { [] }
  })
}

// The parts on each of those ways, from the outermost to the innermost.
fn paths_back(sample: Sample, parts: [Part], kind: Kind) -> List<List<Part>> {
  parts.flat_map(part => {
    if part.is_switched_off() { return [] }
    if kinds_made(sample, part, kind).has(kind) { return [[part]] }
    paths_back(sample, part.inner, kind).map(rest => [part] + rest)
  })
}

// The ovals of every copy that the path leads to, if it has no repeat or range and shrinks them
// away.
fn until_gone(ovals: [Matrix], path: [Part]) -> List<Matrix>? {
  if path.any(part => part.thing is :repeat(_)) { return none }
  step = try fixed_matrix(path.flat_map(part => copy part.tweaks))
  var powers: List<Matrix> = [scale(1.0)]
  while powers.last() is some(last) and not last.long() < 1e-6 {
    if powers.size == 1000 { return none }
    powers.push(last.times(step))
  }

  powers.flat_map(power => ovals.map(oval => power.times(oval)))
}

pub fn ovals_of_copy(sample: Sample, kind: Kind, around: List<Kind> = []) -> List<Matrix> {
  if around.has(kind) { return [] }
  parts = parts_of(sample, kind)
  ovals =
    ovals_of_parts(sample, parts, kind, inner => ovals_of_copy(sample, inner, around + [kind]))
  if kind.left == 0 { return ovals }
  cluster = drawn_inside(sample, kind.motif)
    .keys()
    .filter(other => drawn_inside(sample, other).has(kind.motif))
  paths = paths_back(sample, parts, kind)
  if cluster.size <= 1 and paths.is_empty() { return ovals }
  if cluster.size == 1 and paths is [only] and until_gone(ovals, only) is some(all) { return all }
  might_grow =
    cluster.any(motif => longest(ways_back(sample, Kind { ..kind, motif })) > 1.0 + 1e-12)
  [scale(if might_grow { largest(sample, parts, kind, around + [kind]) } else { longest(ovals) })]
}

// What is judged ahead by its ovals may fall this far short, since rounding adds up on the way.
const hull_rounding = 1.0 - 1e-6

// Whether any of the ovals is long enough to see in that frame, and the longest could be wide
// enough.
pub fn shows_any(ovals: [Matrix], frame: Matrix, min_size: F64) -> Bool {
  ovals.any(oval => frame.times(oval).long() >= min_size * hull_rounding)
    and longest(ovals) * frame.short() >= 0.001 * hull_rounding
}

// The same for that many copies of them, each a step on from the last.
pub fn shows_any_lap(
  ovals: [Matrix],
  step: [Tweak],
  laps: Int,
  take frame: Matrix,
  min_size: F64,
) -> Bool {
  fixed = fixed_matrix(step)
  in_a_lap: List<Matrix> = if fixed is none { [scale(longest(ovals))] } else { copy ovals }
  for _ in 0..laps {
    if shows_any(in_a_lap, frame, min_size) { return true }
    frame = frame.times(fixed else scale(most_enlarged(step)))
  }

  false
}
