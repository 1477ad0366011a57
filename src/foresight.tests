// What's too small to see ends by itself, and what isn't gets drawn.
import ./drawings { limits_reached, xs }
import ./expand { expand }
import ./parse { parse }

test "a motif that shrinks ends by itself, whatever its units" {
  text = each(
    `a scale 4; motif a { circle; a scale 0.5 }`,
    `a; motif a { circle scale 4; a scale 0.5 }`,
    `a scale 0.001; motif a { b; a scale 0.5 }; motif b { circle scale 4000 }`,
  )

  expect xs(text).size == 4 and limits_reached(text) == []
  expect xs(text, Limits(min_size: 2.0)).size == 2
}

test "bars that get ever thinner end by themselves, and leave room for the rest" {
  text = """
    bars stretch 600 30
    sun: circle move 999 0 scale 15
    motif bars \{ square; repeat 2 mirror \{ bars move 1/3 -1 stretch 1/3 1 } }
    """

  // The 13th row's bars are the last that are a thousandth of a pixel wide.
  limits = Limits(shapes: 9000)
  expect xs(text, limits).size == 2.pow(13) and xs(text, limits).last() == 999.0
  expect limits_reached(text, limits) == []
}

test "a long hairline is drawn, however coarse the smallest size" {
  expect xs("square stretch 800 {each(0.2, 0.001)}", Limits(min_size: 20.0)).size == 1
}

test "a line is as large as it's drawn, however far it's stretched sideways" {
  text = """
    dashes stretch 600 30
    sun: circle move 999 0 scale 15
    motif dashes \{ line 0,0 1,0; repeat 2 move 2/3 0 \{ dashes move 0 -1 stretch 1/3 1 } }
    """

  // The 7th row's dashes are the last that are half a pixel long, and the 5th's are under 15.
  expect xs(text).size == 2.pow(7)
  expect xs(text, Limits(shapes: 16)).last() == 999.0
}

type Tenths = Int where 0 <= it <= 9

test "a motif that shrinks along any direction ends by itself" (degrees: u16, tenths: Tenths) {
  shape = each("circle", "square pen 0.1", "line 0,0 1,0", "line 0,0 1,1")
  squash = "turn {degrees} stretch {tenths}/10 1 turn -{degrees}"
  expect limits_reached("a scale 500; motif a \{ {shape}; a {squash} }") == []
}

test "a copy isn't too small if a motif that contains it in turn has a visible shape" {
  text = "a scale 10; motif a \{ circle; b scale 4 }; motif b \{ circle; a scale {each(0.2, 2.0)} }"
  expect xs(text, Limits(depth: 2, min_size: 20.0)).size == 1
}

test "details of exactly the smallest size are kept at every angle" {
  expect xs("circle turn {each(0..360)} scale 0.5").size == 1
}

test "rings of dots that are too small to see don't use up the steps" {
  text = """
    gasket scale 300
    motif gasket \{
      circle
      repeat 60 turn 6 \{ circle move 0.6 0 scale 0.02 }
      repeat 3 turn 120 \{ gasket move 0.7 0 scale 0.5 }
    }
    """

  // Ten levels of circles can be seen, and four of rings.
  drawing = expand(parse(text), 1, Limits())
  expect drawing.marks.size == 29_524 + 40 * 60 and drawing.reached.is_empty()
}

test "however long a repeat is, it only takes steps for the copies that can be seen" (
  size: u8,
  tenths: Tenths,
) {
  step = each("scale {tenths}/10", "stretch 1 {tenths}/10", "turn {tenths}")
  scale = if step.starts_with("turn") { F64(size) / 1000.0 } else { F64(size) }
  inner = each("circle", "dot", `repeat 1 { circle }`, `choose { dot; square }`)
  text = "repeat 1e9 {step} \{ {inner} } scale {scale}; motif dot \{ circle }"
  seen = xs(text, Limits { shapes: 999, depth: 9, steps: 5000 }).size
  expect limits_reached(text, Limits { shapes: 999, depth: 9, steps: 1 + 4 * seen }) == []
}
