// Stretches can undo each other, so their largest factors don't tell how large a shape will be.
import random { Rng }
import ./chance { Dice }
import ./drawings { outline_of }
import ./expand { expand }
import ./limits { Limits }
import ./parse { parse }
import ./placement { Placement }
import ./sketch { Branch }

// How many shapes are drawn, if no limit is reached.
fn shape_count(text: Str) -> Int? {
  drawing = expand(parse(text), 1, Limits())
  if drawing.reached.is_empty() { drawing.marks.size } else { none }
}

const oval = "stretch 2 1 turn 10 stretch 1/2 1"

fn rings(step: Str) -> Text {
  """
    sun
    ring scale 150
    motif sun \{ circle scale 200 color gold }
    motif bead \{ circle }
    motif ring \{
      repeat 36 {step} \{ bead move 1 0 scale 0.05 }
      repeat 2 mirror \{ ring move 1/2 0 scale 0.4 }
    }
    """
}

test "beads around ovals end by themselves, and the sun is drawn" {
  expect outline_of(rings(oval)) == """
    Seed 1: 525 shapes on a canvas of 800 by 800

    the page: 0 shapes of its own, 525 in all
      sun   1 drawn
      ring  1 drawn

    motif sun: 1 copy down to depth 1, 1 shape of its own, 1 in all
      circle  1 drawn

    motif ring: 15 copies down to depth 4, 0 shapes of its own, 524 in all
      repeat  15 drawn
        bead  524 drawn, 16 too small
      repeat  15 drawn
        ring  14 drawn, 16 too small

    motif bead: 524 copies down to depth 5, 524 shapes of its own, 524 in all
      circle  524 drawn

    """
}

test "a turn can make one stretch undo itself" {
  expect shape_count(rings("turn 90 stretch 1.5 0.6")) == 1 + 36 + 2 * 36 + 4 * 22 + 8 * 4
  expect shape_count(`repeat 1e9 turn 90 stretch 1.1 0.8 { square scale 300 pen 0.01 }`) == 102
}

test "ovals that are made with a count end by themselves" {
  text = """
    ring scale 150
    motif ring \{ beads generations 36; repeat 2 mirror \{ ring move 1/2 0 scale 0.4 } }
    motif beads \{ circle move 1 0 scale 0.05; beads {oval} }
    """

  expect outline_of(text) == """
    Seed 1: 524 shapes on a canvas of 800 by 800

    the page: 0 shapes of its own, 524 in all
      ring  1 drawn

    motif ring: 15 copies down to depth 4, 0 shapes of its own, 524 in all
      beads   15 drawn
      repeat  15 drawn
        ring  14 drawn, 16 too small

    motif beads: 540 copies down to depth 40, 524 shapes of its own, 524 in all
      circle  524 drawn, 16 too small
      beads   525 drawn, 15 ended

    """
}

test "stretches that undo each other across braces or motifs don't keep a repeat going" {
  inner = each("circle stretch 1/100 1", "bead stretch 1/100 1", "thin")
  motifs = `motif bead { circle }; motif thin { bead stretch 1/100 1 }`
  expect shape_count("repeat 1e9 move 1 0 \{ {inner} } stretch 40 0.4; {motifs}") == 0
}

test "a billion beads that are all just too small take no steps" {
  text = "repeat 1e9 stretch 2 1 turn {each(10.0, 1.0, 0.001, 137.508)} stretch 1/2 1 \{ circle }"
  expect expand(parse("{text} scale 0.24"), 1, Limits { ..Limits(), steps: 1 }).reached.is_empty()
}

test "a billion beads stop at the shape limit once the largest have filled the drawing" {
  text =
    "repeat 1e9 {each(oval, "turn 90 stretch 2 1/2")} \{ bead }; motif bead \{ circle scale 9 }"
  drawing = expand(parse(text), 1, Limits(shapes: 100))
  expect drawing.reached.map(each => each.limit) == [:shapes]
  expect drawing.marks.all(mark => mark.placement.frame.magnification() > 1.999999)
}

test "a motif that might grow is still followed as far as its largest factors suggest" {
  motif = `motif a { circle stretch 4 1 stretch 1/4 1; choose { a scale 2 } }`
  text = "repeat 1 \{ b }; motif b \{ a scale 0.2 }; {motif}"
  expect expand(parse(text), 1, Limits(depth: 5)).marks.size == 2
}

test "rounding doesn't decide whether a repeat is too thin to follow" {
  expect shape_count(`repeat 31 stretch 1 10 { circle } stretch 1 1e-30`) == 4
}

test "a shrinking motif is followed past a small copy to a long one" {
  text = `m scale 100; motif m { circle; m turn 90 stretch 8 0.1 }`
  expect outline_of(text, Limits(min_size: 20.0)) == """
    Seed 1: 25 shapes on a canvas of 800 by 800

    the page: 0 shapes of its own, 25 in all
      m  1 drawn

    motif m: 34 copies down to depth 34, 25 shapes of its own, 25 in all
      circle  25 drawn, 9 too small
      m       33 drawn, 1 too small

    """
}

test "whatever holds such a motif is followed too, however its step is written" {
  page = each("m", "m until 1e-9", "a", `repeat 1 { a }`, `choose { m }`, "b generations 1")
  step = each("m turn 90 stretch 8 0.1", `{ m stretch 8 0.1 move 0..9 0 } turn 90`)
  motifs = `motif a { m }; motif b { b } ending { m }`

  // The shapes that can be seen are 0.8, 0.64 and 0.512 pixels long.
  expect shape_count("{page} scale 0.1; motif m \{ circle; {step} }; {motifs}") == 3
}

test "a shrinking motif is followed from a copy whose width is lost in rounding" {
  text = `m stretch 4 4e-18; motif m { circle stretch 1 1e9 stretch 1 1e9; m scale 1/2 }`
  expect shape_count(text) == 4
}

test "a repeat is followed past a small copy to a long one" {
  text = `m scale 3; motif m { repeat 2 turn 90 stretch 8 0.1 { circle } }`
  expect outline_of(text, Limits(min_size: 20.0)) == """
    Seed 1: 1 shape on a canvas of 800 by 800

    the page: 0 shapes of its own, 1 in all
      m  1 drawn

    motif m: 1 copy down to depth 1, 1 shape of its own, 1 in all
      repeat    1 drawn
        circle  1 drawn, 1 too small

    """
}

// Shapes that are each a `step` on from the last, with adjustments `around` them all and `inside`
// each. With no count, they go on until they're too small.
data Trail { around: Text, step: Text, inside: Text, count: Int? }

// No trail without a count has a visible shape after this many.
const longest = 50

// A stretch in some direction, and another that undoes it.
fn any_stretch(edit rng: Rng) -> (Text, Text) {
  (degrees, factor) = (rng.below(4) * 35, [1, 2, 7, 40][rng.below(4)])
  ("turn {degrees} stretch {factor} 1", "stretch 1/{factor} 1 turn -{degrees}")
}

fn any_trail(seed: u64, is_counted: Bool) -> Trail {
  var rng = random.new(seed)
  ((there, back), (around, undone)) = (any_stretch(edit rng), any_stretch(edit rng))
  factor = rng.between(1, 9)
  step = [
    "{there} turn {rng.below(360)} {back}",
    "{there} turn {rng.below(360)} mirror {back}",
    "turn 90 stretch {factor} 1/{factor}",
  ][rng.below(3)]

  scale = if is_counted { [0.8, 1.0, 1.0, 1.05][rng.below(4)] } else { 0.3 + 0.4 * rng.float() }
  Trail {
    around: "{around} scale {0.001 * 10_000.0.pow(rng.float())}",
    step: "move 1 0 {step} scale {scale}",
    inside: if rng.chance(0.5) { undone } else { any_stretch(edit rng).1 },
    count: if is_counted { rng.between(1, longest) } else { none },
  }
}

fn Trail.as_repeat(self) -> Text {
  "motif trail \{ repeat {@count else 1_000_000_000} {@step} \{ circle {@inside} } {@around} }"
}

fn Trail.as_motif(self) -> Text {
  """
    motif trail \{ m {@count.map(count => "generations {count}") else ""} {@around} }
    motif m \{ circle {@inside}; m {@step} }
    """
}

// A circle that's only too thin may still take its steps.
fn is_long_enough(circle: Branch) -> Bool {
  Placement {}.adjusted(circle.adjustments, Dice(1)).frame.magnification() >= 0.5
}

// Draws ever smaller copies of the trail. They have to match the same shapes written out one by
// one, where nothing is judged ahead, and they get only the steps that reach the last visible ones.
fn check_exact(trail: Trail, definition: Str) {
  var places = List<F64>(), steps = 1
  for level in 0..7 {
    lines = List.filled_by(trail.count else longest, at => {
      "circle scale 1e-{level} {trail.around} {"{trail.step} ".repeat(at)} {trail.inside}"
    })

    written_out = parse(lines.join("\n"))
    marks = expand(written_out, 1, Limits()).marks
    places.append(marks.map(mark => mark.placement.frame.origin.x))
    if written_out.motifs[0].branches.find_last_where(is_long_enough) is some(last) {
      steps += 3 + 2 * (last + 1)
    }
  }

  text = "all; motif all \{ trail; all scale 0.1 }; {definition}"
  drawing = expand(parse(text), 1, Limits { ..Limits(), steps })
  expect drawing.reached.is_empty() and drawing.marks.size == places.size
  for at, mark in drawing.marks {
    expect (mark.placement.frame.origin.x - places[at]).abs() < 1e-4
  }
}

test "a repeat draws each visible shape, and takes no steps past the last" (seed: u64) {
  trail = any_trail(seed, is_counted: each(false, true))
  check_exact(trail, trail.as_repeat())
}

test "a counted motif draws each visible shape, and takes no steps past the last" (seed: u64) {
  trail = any_trail(seed, is_counted: true)
  check_exact(trail, trail.as_motif())
}

test "a shrinking motif draws each visible shape, and takes no steps past the last" (seed: u64) {
  trail = any_trail(seed, is_counted: false)
  check_exact(trail, trail.as_motif())
}
