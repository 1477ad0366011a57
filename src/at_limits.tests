// Draws generated sketches with limits that are too low for them.
import ./limits { Limits }
import ./model { Seen, visible, visits }
import ./model_order { in_order_of_work }
import ./model_outline { Row, counted, most_copied, steps, title }
import ./outputs { Output, identified, output }
import ./samples { Part, Range, Sample, Tweak, any_sample, flattened }

const depth = 3

// A sample's repeats are only put aside if turns are this short.
type Turn = Int where 0 <= it <= 20

// Sizes this close count as a tie.
const tie = 1.0 - 1e-6

test "the shape limit keeps the largest shapes, and names the most copied motif around the next" (
  layout: u64,
  seed: Int,
  pick: u16,
  turn: Turn,
) {
  sample = any_sample(layout, has_ends: each(false, true))
  all = visible(visits(sample, seed, depth), 0.5)
  limit = 1 + Int(pick) % (all.size + 1)
  got = output(sample.text(), seed, Limits { ..Limits(shapes: limit, depth: depth), turn })
  kept = identified(got.elements, all)
  expect kept.size == min(limit, all.size)

  lost = all.filter(shape => not kept.has(shape))
  largest = lost.map(shape => shape.size).max() else 0.0
  expect kept.all(shape => shape.size >= largest * tie)

  warnings = got.warnings.filter(warning => warning.contains("shape limit"))
  expect warnings.size == min(lost.size, 1)
  for warning in warnings {
    expect lost.any(shape => {
      named = title(most_copied(shape.motifs))
      shape.size >= largest * tie
        and warning == "{named} reached the shape limit of {limit.with_commas()} (--max-shapes)"
    })
  }
}

test "the steps run out just when they're too few, in the largest copy that's unfinished" (
  layout: u64,
  seed: Int,
  pick: u16,
) {
  sample = any_sample(layout, has_ends: each(false, true))
  needed = in_order_of_work(sample, steps(sample, seed, depth, 0.5), Limits().steps).size
  check_steps(sample, seed, allowed: each(Int(pick) % needed, needed - 1, needed))
}

test "a family that can't grow waits by its stretches' directions, however large its shapes" {
  (layout, allowed) = each((10_053, 592), (28_711, 83))
  check_steps(any_sample(u64(layout)), seed: layout, allowed: allowed)
}

fn check_steps(sample: Sample, seed: Int, allowed: Int) {
  needed = in_order_of_work(sample, steps(sample, seed, depth, 0.5), allowed)
  got = output(sample.text(), seed, Limits { shapes: 100_000, depth, steps: allowed })
  warnings = got.warnings.filter(warning => warning.contains(" steps "))
  expect warnings.size == if allowed < needed.size { 1 } else { 0 }
  for warning in warnings {
    named = title(most_copied(needed[allowed].visit.path.motifs))
    expect warning.starts_with("{named} reached the {allowed.with_commas()} steps ")
  }
}

test "a part that's out of range is told of once for each motif that's the most copied around it" (
  layout: u64,
  seed: Int,
  turn: Turn,
) {
  var sample = any_sample(layout, has_ends: each(false, true))
  huge = List.filled(4, Tweak { verb: :scale, ranges: [Range { low: 1e9, high: 1e9 }] })
  far = Part { id: 0, name: "far", weight: none, thing: :blank, inner: [], tweaks: huge }
  sample.motifs[each(0..4)].push(far)
  named = steps(sample, seed, 4, 0.5)
    .filter(step => step.visit.id == far.id)
    .map(step => title(most_copied(step.visit.path.motifs)))

  what = "has parts that are too large or too far away to draw"
  got = output(sample.text(), seed, Limits { ..Limits(depth: 4), turn })
  expect got.warnings.filter(warning => warning.ends_with(what)).sorted()
    == Set.of(named).map(motif => "{motif} {what}").sorted()
  expect got.sections.all((motif, section) => section.limits.has(what) == named.has(motif))
}

test "putting repeats aside changes nothing in a drawing that fits" (
  layout: u64,
  may_grow: Bool,
  seed: Int,
  turn: Turn,
) {
  (text, limits) = (any_sample(layout, may_grow, each(false, true)).text(), Limits(depth: depth))
  (usual, got) = (output(text, seed, limits), output(text, seed, Limits { ..limits, turn }))
  expect got.elements == usual.elements and got.sections == usual.sections
}

fn Row.count(self, what: Str) -> Int { @counts.get(what) else 0 }
fn Row.total(self) -> Int { @counts.values().sum() }

fn copies(got: Output, motif: Int) -> Int {
  if motif == 0 {
    1
  } else {
    got.sections[title(motif)].summary.cut(' ').0.replace(",", "").to_int() else 0
  }
}

// Each copy of a branch has to be accounted for in the rows of the branches inside it.
fn check_row(part: Part, rows: Map<Int, Row>, shapes: [Seen]) {
  drawn = rows[part.id].count("drawn")
  inner = part.inner.map(each => rows[each.id].total())
  match part.thing {
    :shape(_) => expect drawn == shapes.count(shape => shape.id == part.id)
    :group => expect inner.all(total => total == drawn)
    :choose => expect inner.sum() == drawn
    :repeat(run) => {
      shrank_away = rows[part.id].count("drawn until too small")
      cut_short = rows[part.id].count("cut short by a limit")
      expect inner.all(total => total == inner[0])
      expect inner[0] >= run.fewest * drawn + shrank_away
      expect inner[0] <= run.most * drawn + (run.most - 1) * (cut_short + shrank_away)
    }
    :call(_) | :blank => {}
  }
}

test "whichever limits are reached, the outline adds up and is true of the SVG" (
  layout: u64,
  may_grow: Bool,
  seed: Int,
  picks: (u16, u16),
  turn: Turn,
) {
  sample = any_sample(layout, may_grow, each(false, true))
  work = visits(sample, seed, depth)
  all = visible(work, 0.5)
  limits = Limits {
    shapes: 1 + Int(picks.0) % (2 * all.size + 1),
    depth,
    steps: Int(picks.1) % (2 * work.size),
    turn,
  }

  got = output(sample.text(), seed, limits)
  shapes = identified(got.elements, all)
  var rows = Map<Int, Row>(), calls = List.filled(sample.motifs.size, 0)
  var ended = copy calls, endings = copy calls
  for motif, parts in sample.motifs {
    if copies(got, motif) == 0 { continue }
    var listed = copy got.sections[title(motif)].rows
    if sample.endings.has(motif) {
      ending = listed.remove(flattened(parts).size)
      expect ending.label == "ending" and ending.total() == ending.count("drawn")
      endings[motif] = ending.total()
    }

    written = flattened(parts + sample.ending(motif))
    for at, part in written {
      rows[part.id] = listed[at]
      :call(other) = part.thing else continue
      calls[other] += rows[part.id].count("drawn")
      if sample.endings.has(other) { ended[other] += rows[part.id].count("ended") }
    }

    expect parts.all(part => rows[part.id].total() == copies(got, motif) - endings[motif])
    expect sample.ending(motif).all(part => rows[part.id].total() == endings[motif])
    for part in written { check_row(part, rows, shapes) }
  }

  expect ended == endings
  for motif in 0..sample.motifs.size {
    expect motif == 0 or calls[motif] + ended[motif] == copies(got, motif)
    own = shapes.count(shape => (shape.motifs.last() else 0) == motif)
    inside = shapes.count(shape => motif == 0 or shape.motifs.has(motif))
    expect got.sections[title(motif)].summary.ends_with(
      if copies(got, motif) == 0 {
        "not drawn"
      } else {
        "{counted(own, "shape", "shapes")} of its own, {inside.with_commas()} in all"
      }
    )
  }

  // Something is cut exactly when there's a warning.
  expect rows.any((_, row) => row.counts.any((what, _) => what.ends_with("by a limit")))
    == got.warnings.any(warning => warning.contains(" reached the "))
}
