import ./drawings { limits_reached, xs }
import ./parse { parse }

test "marks are in source order, though larger motifs are expanded first" {
  text = """
    dot move 1 0
    circle move 2 0
    pair move 3 0 scale 100
    motif dot \{ circle }
    motif pair \{ dot; circle move 0.01 0 }
    """
  expect xs(text) == [1.0, 2.0, 3.0, 4.0]
}

test "a motif is drawn under or over its own copies, as it's written" {
  expect xs(`a; motif a { circle; a move 1 0 }`, Limits(depth: 3)) == [0.0, 1.0, 2.0]
  expect xs(`a; motif a { a move 1 0; circle }`, Limits(depth: 3)) == [2.0, 1.0, 0.0]
}

test "a repeat that would use up every step makes way for what's larger" {
  dots = each(`repeat 1e9 { circle }`, `repeat 1e9 { repeat 1e9 { circle scale 1..2 } }`)
  frame = each("square move 9 0 scale 50", "frame move 9 0", `repeat 1 { frame move 9 0 }`)
  text = "{dots}; {frame}; motif frame \{ square scale 50 }"
  expect xs(text, Limits { shapes: 3, depth: 9, steps: 5000 }) == [0.0, 0.0, 9.0]
}

test "a repeat of more motif copies than there are steps still draws the first of them" {
  text = `repeat 1e9 move 1 0 { dot }; motif dot { circle }`
  limits = Limits { shapes: 3, depth: 9, steps: 5000 }
  expect xs(text, limits) == [0.0, 1.0, 2.0] and limits_reached(text, limits) == [(:shapes, "dot")]
}

test "a repeat that grows is followed to its largest copies" {
  text = `repeat 3000 move 1 0 stretch 1 1.001 { circle }`
  expect xs(text, Limits(shapes: 2)) == [2998.0, 2999.0]
}

test "a motif that shrinks ends by itself, whatever its units" {
  text = each(
    `a scale 4; motif a { circle; a scale 0.5 }`,
    `a; motif a { circle scale 4; a scale 0.5 }`,
    `a scale 0.001; motif a { b; a scale 0.5 }; motif b { circle scale 4000 }`,
  )

  expect xs(text).size == 4 and limits_reached(text) == []
  expect xs(text, Limits(min_size: 2.0)).size == 2
}

test "bars that get ever thinner end by themselves, and leave room for the rest" {
  text = """
    bars stretch 600 30
    sun: circle move 999 0 scale 15
    motif bars \{ square; repeat 2 mirror \{ bars move 1/3 -1 stretch 1/3 1 } }
    """

  // The 13th row's bars are the last that are a thousandth of a pixel wide.
  limits = Limits(shapes: 9000)
  expect xs(text, limits).size == 2.pow(13) and xs(text, limits).last() == 999.0
  expect limits_reached(text, limits) == []
}

test "a long hairline is drawn, however coarse the smallest size" {
  expect xs("square stretch 800 {each(0.2, 0.001)}", Limits(min_size: 20.0)).size == 1
}

test "a line is as large as it's drawn, however far it's stretched sideways" {
  text = """
    dashes stretch 600 30
    sun: circle move 999 0 scale 15
    motif dashes \{ line 0,0 1,0; repeat 2 move 2/3 0 \{ dashes move 0 -1 stretch 1/3 1 } }
    """

  // The 7th row's dashes are the last that are half a pixel long, and the 5th's are under 15.
  expect xs(text).size == 2.pow(7)
  expect xs(text, Limits(shapes: 16)).last() == 999.0
}

type Tenths = Int where 0 <= it <= 9

test "a motif that shrinks along any direction ends by itself" (degrees: u16, tenths: Tenths) {
  shape = each("circle", "square pen 0.1", "line 0,0 1,0", "line 0,0 1,1")
  squash = "turn {degrees} stretch {tenths}/10 1 turn -{degrees}"
  expect limits_reached("a scale 500; motif a \{ {shape}; a {squash} }") == []
}

test "a copy isn't too small if a motif that contains it in turn has a visible shape" {
  text = "a scale 10; motif a \{ circle; b scale 4 }; motif b \{ circle; a scale {each(0.2, 2.0)} }"
  expect xs(text, Limits(depth: 2, min_size: 20.0)).size == 1
}

test "details of exactly the smallest size are kept at every angle" {
  expect xs("circle turn {each(0..360)} scale 0.5").size == 1
}

test "a repeat's steps add up, and what follows its braces places it as a whole" {
  expect xs(`repeat 3 move 10 0 { circle; circle move 1 0 } move 100 0`)
    == [100.0, 101.0, 110.0, 111.0, 120.0, 121.0]
  expect xs(`repeat 4 turn 90 { circle move 5 0 }`) == [5.0, 0.0, -5.0, 0.0]
  expect xs(`repeat 2 mirror { { circle move 5 0 } scale 2 }`) == [10.0, -10.0]
  expect xs(`repeat 0 { circle }`) == []
}

test "rings of dots that are too small to see don't use up the steps" {
  text = """
    gasket scale 300
    motif gasket \{
      circle
      repeat 60 turn 6 \{ circle move 0.6 0 scale 0.02 }
      repeat 3 turn 120 \{ gasket move 0.7 0 scale 0.5 }
    }
    """

  // Ten levels of circles can be seen, and four of rings.
  drawing = expand(parse(text), 1, Limits())
  expect drawing.marks.size == 29_524 + 40 * 60 and drawing.reached.is_empty()
}

test "however long a repeat is, it only takes steps for the copies that can be seen" (
  size: u8,
  tenths: Tenths,
) {
  step = each("scale {tenths}/10", "stretch 1 {tenths}/10", "turn {tenths}")
  scale = if step.starts_with("turn") { F64(size) / 1000.0 } else { F64(size) }
  inner = each("circle", "dot", `repeat 1 { circle }`, `choose { dot; square }`)
  text = "repeat 1e9 {step} \{ {inner} } scale {scale}; motif dot \{ circle }"
  seen = xs(text, Limits { shapes: 999, depth: 9, steps: 5000 }).size
  expect limits_reached(text, Limits { shapes: 999, depth: 9, steps: 1 + 4 * seen }) == []
}

test "copies of one size are expanded level by level, however they're turned" {
  text = `a scale 9; motif a { circle; a turn 1; a turn 2 }`
  expect expand(parse(text), 1, Limits(shapes: 1023)).marks.all(mark => mark.depth <= 10)
}

test "a motif that grows under a count waits its turn at the shape limit" {
  weeds = each("weed generations 99", `repeat 1e9 { weed generations 99 }`, "bed")
  text = """
    {weeds}
    sun move 9 0
    motif sun \{ circle scale 1e6 }
    motif bed \{ bed; bed; weed generations 99 }
    motif weed \{ circle; weed scale 1.2; weed scale 1.2 }
    """
  expect xs(text, Limits { shapes: 5000, depth: 99, steps: 3000 }).last() == 9.0

  crowded = `a generations 9; repeat 4 move 1 0 { circle scale 5 }; motif a { circle; a scale 2 }`
  expect xs(crowded, Limits(shapes: 3)) == [0.0, 1.0, 2.0]
  expect limits_reached(crowded, Limits(shapes: 3)) == [(:shapes, "page")]
}
