import ./expand { expand }
import ./limits { Limits }
import ./parse { parse }
import ./sizes { Prospects }
import ./term { Term }

// Whether a copy of `a` is followed, however small it starts.
fn is_followed(motifs: Str) -> Bool {
  Prospects(parse("a; {motifs}")).of_copy(1, Term {}).has_growth
}

fn grows_by(way: Str) -> Bool { is_followed("motif a \{ circle; {way} }") }

test "a way counts by its least, whatever the signs" {
  expect grows_by(each("a scale -2", "a scale 1.1..2", "a scale -3..-2", "a stretch 2 -1.1"))
  expect not grows_by(each("a", "a scale 0.9..1.2", "a scale -3..3", "a stretch 9 1"))
  expect not grows_by("a stretch 4 1/2 stretch 1/2 4")
}

test "a way can pass through braces, but through no choice or repeat" {
  expect grows_by(`{ a scale 1/2 } scale 3`)
  expect not grows_by(each(`choose { a scale 2 }`, `repeat 1 { a scale 2 }`))
}

test "a way can't pass through a count" {
  expect not grows_by("a scale 2 generations 1000")
  expect grows_by("a scale 2 generations 9; a scale 2")
}

test "the slightest growth counts, and rounding doesn't" {
  expect grows_by("a scale 1.00000000001")
  expect not grows_by("a scale 0.1 scale 0.1 scale 100")
  factor = each(2..200)
  expect not is_followed("motif a \{ circle; b scale {factor}/7 }; motif b \{ a scale 7/{factor} }")
}

test "a motif has to be able to draw a shape" {
  expect is_followed(`motif a { choose { b; nothing }; a scale 2 }; motif b { circle }`)
  shape = each("nothing", "circle scale 0", "circle stretch 1 0", `repeat 0 { circle }`)
  expect not is_followed("motif a \{ {shape}; a scale 2 }")
}

test "a long loop is judged as a whole, though its halves are beyond any float" {
  last = each(0.999, 1.0, 1.001)
  var text = "motif a \{ circle; m0 }; motif m200 \{ a scale {last} }"
  for n in 0..200 {
    text.add("\nmotif m{n} \{ m{n + 1} scale {if n < 100 { "1e9" } else { "1e-9" }} }")
  }

  expect is_followed(text) == (last > 1.0)
}

fn reaches_a_limit(page: Str) -> Bool {
  sketch = parse("{page}; motif a \{ circle; a scale 1.05 }")
  not expand(sketch, 1, Limits(depth: 9)).reached.is_empty()
}

test "only a factor of 0 keeps a growing motif from being followed, however the floats round" {
  expect reaches_a_limit(each("a scale 1e-200 scale 1e-200", "a stretch 1 1e-30"))
  expect not reaches_a_limit("\{ a turn 20 } turn {each(0..90)} stretch 0 1 turn 7")
}
