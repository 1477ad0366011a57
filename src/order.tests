// The largest work goes first, and a branch that only might draw large shapes mustn't take every
// step from a plain one beside it.
import random { Rng }
import ./drawings { limits_reached, xs }
import ./expand { expand }
import ./limits { Limits }
import ./parse { parse }
import ./placement { Placement }
import ./samples { one_of }

test "copies of one size are expanded level by level, however they're turned" {
  text = `a scale 9; motif a { circle; a turn 1; a turn 2 }`
  expect expand(parse(text), 1, Limits(shapes: 1023)).marks.all(mark => mark.depth <= 10)
}

test "a repeat that would use up every step makes way for what's larger" {
  dots = each(`repeat 1e9 { circle }`, `repeat 1e9 { repeat 1e9 { circle scale 1..2 } }`)
  frame = each("square move 9 0 scale 50", "frame move 9 0", `repeat 1 { frame move 9 0 }`)
  text = "{dots}; {frame}; motif frame \{ square scale 50 }"
  expect xs(text, Limits { shapes: 3, depth: 9, steps: 5000 }) == [0.0, 0.0, 9.0]
}

test "a repeat of more motif copies than there are steps still draws the first of them" {
  text = `repeat 1e9 move 1 0 { dot }; motif dot { circle }`
  limits = Limits { shapes: 3, depth: 9, steps: 5000 }
  expect xs(text, limits) == [0.0, 1.0, 2.0] and limits_reached(text, limits) == [(:shapes, "dot")]
}

test "a repeat that grows is followed to its largest copies" {
  text = `repeat 3000 move 1 0 stretch 1 1.001 { circle }`
  expect xs(text, Limits(shapes: 2)) == [2998.0, 2999.0]
}

test "a motif that grows under a count waits its turn at the shape limit" {
  weeds = each("weed generations 99", `repeat 1e9 { weed generations 99 }`, "bed")
  text = """
    {weeds}
    sun move 9 0
    motif sun \{ circle scale 1e6 }
    motif bed \{ bed; bed; weed generations 99 }
    motif weed \{ circle; weed scale 1.2; weed scale 1.2 }
    """
  expect xs(text, Limits { shapes: 5000, depth: 99, steps: 3000 }).last() == 9.0

  crowded = `a generations 9; repeat 4 move 1 0 { circle scale 5 }; motif a { circle; a scale 2 }`
  expect xs(crowded, Limits(shapes: 3)) == [0.0, 1.0, 2.0]
  expect limits_reached(crowded, Limits(shapes: 3)) == [(:shapes, "page")]
}

test "the sun is drawn beside a tree whose ranges could make a large circle anywhere" {
  sun = `sun move 250 250; motif sun { circle scale 60 color gold }`
  tree = """
    tree move 0 -300 scale 150
    motif tree \{
      line 0,0 0,1
      repeat 2 mirror \{ tree move 0 1 turn 25 scale 0.6 }
      repeat 40 turn 9 scale 0.7..1.3 \{ circle move 0 0.3 scale 0.05 }
    }
    """

  sketch = parse(each("{sun}\n{tree}", "{tree}\n{sun}"))
  marks = expand(sketch, 1, Limits()).marks
  expect marks.count(mark => mark.shape.form is :line(_)) == 4095
  expect marks.count(mark => sketch.motifs[mark.motif].name == "sun") == 1
}

test "the reserve of steps still finds the largest shapes, though they come last in its order" {
  text = """
    repeat 2000 \{ circle }
    repeat 9 \{ dot }
    repeat 200 \{ lucky }
    motif dot \{ circle scale 2 }
    motif lucky \{ repeat 9 scale 1..2 \{ circle scale 0.1 } }
    """

  (sketch, limits) = (parse(text), Limits(shapes: 5))
  drawing = expand(sketch, 1, Limits { ..limits, steps: 6000 })
  expect drawing.reached.map(each => each.limit) == [:shapes]
  expect drawing.marks.map(mark => mark.placement)
    == expand(sketch, 1, limits).marks.map(mark => mark.placement)
}

test "a search for larger copies that never ends doesn't leave the page blank" {
  oval = "stretch 2 1 turn 7.1 stretch 1/2 1"
  page = each(
    `repeat 1e9 scale 0.99..1.01 { dot }`,
    "repeat 1e9 {oval} \{ dot }",
    "a; motif a \{ repeat 50 {oval} \{ dot }; repeat 2 \{ a turn 90 stretch 1.1 0.2 } }",
  )

  sketch = parse("{page}; motif dot \{ circle scale 9 }")
  expect expand(sketch, 1, Limits { shapes: 99, depth: 99, steps: 30_000 }).marks.size == 99
}

// Defines `weed`, which has little to draw, but could keep looking for more.
fn any_weed(edit rng: Rng) -> Text {
  step = one_of(edit rng, [
    "scale 0.3..1.5",
    "scale -1.6..1.6",
    "stretch 0.2..1.5 0.9",
    "stretch 2 1 turn 5..15 stretch 1/2 1",
  ])

  seeds =
    "repeat {rng.between(40, 60)} {step} \{ {one_of(edit rng, ["circle", "pip"])} scale 0.05 }"
  holder = one_of(edit rng, [seeds, "seeds", `choose { seeds }`, "seeds generations 1"])
  spread = one_of(edit rng, [
    "weed scale 1/2; weed scale 1/2",
    `repeat 2 mirror { weed scale 0.4..0.5 }`,
    `repeat 1e9 scale 0.999 { seeds scale 0.01 }`,
  ])

  "motif weed \{ square; {holder}; {spread} }; motif seeds \{ {seeds} }; motif pip \{ circle }"
}

// Defines `plain`, which has no range in any repeat's step.
fn any_plain(edit rng: Rng) -> Text {
  one_of(edit rng, [
    `motif plain { circle }`,
    `motif plain { choose { circle; square scale 1..2 } }`,
    `motif plain { circle; plain move 1 0 scale 0.98 }`,
    `motif plain { circle; repeat 2 mirror { plain move 1 0 scale 1/2 } }`,
    `motif plain { repeat 900 turn 1 { ray } }; motif ray { line 0 0 1 0 }`,
    `motif plain { repeat 700 scale 1.1 { circle } scale 1e-28 }`,
  ])
}

// Only the plain branch sets an opacity.
fn plain_shapes(text: Str) -> List<Placement> {
  marks = expand(parse(text), 1, Limits { ..Limits(), steps: 30_000 }).marks
  marks.map(mark => mark.placement).filter(placement => placement.opacity < 1.0)
}

test "a plain branch is whole beside a weed, whatever its size and its place" (seed: u64) {
  var rng = random.new(seed)
  motifs = "{any_weed(edit rng)}; {any_plain(edit rng)}"
  plain = "plain opacity 0.5 scale {one_of(edit rng, ["0.6", "5", "90"])}"
  both = each("{plain}; weed scale 9", "weed scale 9; {plain}")
  page = one_of(edit rng, ["@", `scene; motif scene { @ }`])
  alone = plain_shapes("{page.replace("@", plain)}; {motifs}")
  expect not alone.is_empty()
  expect plain_shapes("{page.replace("@", both)}; {motifs}") == alone
}
