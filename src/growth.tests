import server/scenarios { CommandResult, run_command }
import ./drawings { limits_reached, xs }
import ./expand { expand }
import ./limits { Limits }
import ./machine { with_sketch }
import ./parse { parse }
import ./sizes { Prospects }
import ./term { Term }

// Whether a copy of `a` is followed, however small it starts.
fn is_followed(motifs: Str) -> Bool {
  Prospects(parse("a; {motifs}"), :upper_bound).of_copy(1, Term {}).has_growth
}

fn grows_by(way: Str) -> Bool { is_followed("motif a \{ circle; {way} }") }

test "a way counts by its least, whatever the signs" {
  expect grows_by(each("a scale -2", "a scale 1.1..2", "a scale -3..-2", "a stretch 2 -1.1"))
  expect not grows_by(each("a", "a scale 0.9..1.2", "a scale -3..3", "a stretch 9 1"))
  expect not grows_by("a stretch 4 1/2 stretch 1/2 4")
}

test "a way can pass through braces, but through no choice or repeat" {
  expect grows_by(`{ a scale 1/2 } scale 3`)
  expect not grows_by(each(`choose { a scale 2 }`, `repeat 1 { a scale 2 }`))
}

test "a way can't pass through a count" {
  expect not grows_by("a scale 2 generations 1000")
  expect grows_by("a scale 2 generations 9; a scale 2")
}

test "the slightest growth counts, and rounding doesn't" {
  expect grows_by("a scale 1.00000000001")
  expect not grows_by("a scale 0.1 scale 0.1 scale 100")
  factor = each(2..200)
  expect not is_followed("motif a \{ circle; b scale {factor}/7 }; motif b \{ a scale 7/{factor} }")
}

test "a motif has to be able to draw a shape" {
  expect is_followed(`motif a { choose { b; nothing }; a scale 2 }; motif b { circle }`)
  shape = each("nothing", "circle scale 0", "circle stretch 1 0", `repeat 0 { circle }`)
  expect not is_followed("motif a \{ {shape}; a scale 2 }")
}

test "a long loop is judged as a whole, though its halves are beyond any float" {
  last = each(0.999, 1.0, 1.001)
  var text = "motif a \{ circle; m0 }; motif m200 \{ a scale {last} }"
  for n in 0..200 {
    text.add("\nmotif m{n} \{ m{n + 1} scale {if n < 100 { "1e9" } else { "1e-9" }} }")
  }

  expect is_followed(text) == (last > 1.0)
}

fn reaches_a_limit(page: Str) -> Bool {
  sketch = parse("{page}; motif a \{ circle; a scale 1.05 }")
  not expand(sketch, 1, Limits(depth: 9)).reached.is_empty()
}

test "only a factor of 0 keeps a growing motif from being followed, however the floats round" {
  expect reaches_a_limit(each("a scale 1e-200 scale 1e-200", "a stretch 1 1e-30"))
  expect not reaches_a_limit("\{ a turn 20 } turn {each(0..90)} stretch 0 1 turn 7")
}

test "a coarse smallest size only takes the small end off a growing spiral" {
  text = `spiral scale 5; motif spiral { circle; spiral move 1 0 turn 30 scale 1.05 }`
  limits = Limits(depth: 40, min_size: 20.0)
  expect xs(text, limits) == xs(text, Limits(depth: 40))[29..]
  expect limits_reached(text, limits) == [(:depth, "spiral")]
}

test "a spiral that starts too small to see is drawn once it has grown" with scenarios {
  text = """
    sun: circle scale 50
    spiral scale 0.4
    motif spiral \{ circle; spiral move 1 0 turn 30 scale 1.05 }
    """

  with_sketch(text, () => {
    expect run_command("in -o out.svg --max-depth 120") == CommandResult {
      stdout: """
        Seed 1: 116 shapes on a canvas of 800 by 800

        the page: 1 shape of its own, 116 in all
          sun: circle  1 drawn
          spiral       1 drawn

        motif spiral: 120 copies down to depth 120, 115 shapes of its own, 115 in all
          ! reached the depth limit of 120 (--max-depth)
          circle  115 drawn, 5 too small
          spiral  119 drawn, 1 cut off by a limit

        """,
      stderr: "warning: motif spiral reached the depth limit of 120 (--max-depth)\n",
    }
  })
}

test "a repeat and a motif that lead to growth are followed, however small" with scenarios {
  text = """
    repeat 2 mirror \{ shell }
    motif shell \{ bead scale 5 }
    motif bead \{ circle; block move 1 0 scale 3 }
    motif block \{ square; bead move 0 1 scale 1/2 }
    """

  with_sketch(text, () => {
    expect run_command("in -o out.svg --min-size 20 --max-depth 10") == CommandResult {
      stdout: """
        Seed 1: 8 shapes on a canvas of 800 by 800

        the page: 0 shapes of its own, 8 in all
          repeat   1 drawn
            shell  2 drawn

        motif shell: 2 copies down to depth 1, 0 shapes of its own, 8 in all
          bead  2 drawn

        motif bead: 10 copies down to depth 10, 2 shapes of its own, 8 in all
          circle  2 drawn, 8 too small
          block   8 drawn, 2 cut off by a limit

        motif block: 8 copies down to depth 9, 6 shapes of its own, 8 in all
          ! reached the depth limit of 10 (--max-depth)
          square  6 drawn, 2 too small
          bead    8 drawn

        """,
      stderr: "warning: motif block reached the depth limit of 10 (--max-depth)\n",
    }
  })
}

test "a motif that only might grow, or that's scaled to 0, is still too small" with scenarios {
  text = """
    maybe scale 0.3
    spiral scale 0
    motif maybe \{ circle; maybe move 1 0 scale 0.9..1.2 }
    motif spiral \{ circle; spiral move 1 0 scale 1.05 }
    """

  with_sketch(text, () => {
    expect run_command("in -o out.svg") == CommandResult {
      stdout: """
        Seed 1: 0 shapes on a canvas of 800 by 800

        the page: 0 shapes of its own, 0 in all
          maybe   1 too small
          spiral  1 too small

        motif maybe: not drawn

        motif spiral: not drawn

        """,
      stderr: "warning: the drawing is empty: nothing on the page has a shape that's large enough to see\n",
    }
  })
}
