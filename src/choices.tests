// Examples of which random choices differ, and which stay put.
import server/scenarios { CommandResult, read_file, run_command }
import ./drawings { xs }
import ./expand { expand }
import ./limits { Limits }
import ./machine { with_sketch }
import ./parse { parse }

test "each copy, each branch and each seed makes its own choices" {
  dot = "circle move 0..1 0"
  all = xs(
    "{dot}; {dot}; a: {dot}; b: {dot}; repeat 2 \{ repeat 2 \{ {dot} } }; m; m; motif m \{ {dot} }"
  )
  expect all.size == 10 and all.all(x => all.count(other => other == x) == 1)
  expect xs(dot, seed: 1) != xs(dot, seed: 2)
}

test "copies that are alike make the same choices" (seed: Int) {
  expect xs(`repeat 2 alike mirror { m }; motif m { circle move 1..9 0 }`, seed: seed) is [a, b]
    and a == -b
  expect xs(`repeat 3 alike move 1..9 0 { circle }`, seed: seed) is [_, b, c]
    and (c - 2.0 * b).abs() < 1e-5
}

test "an ending makes its own choices" {
  motif = `motif a { x: circle move 0..99 0 } ending { x: circle move 0..99 0 }`
  expect xs("a generations 0; {motif}") != xs("a generations 1; {motif}")
}

test "a named branch keeps its choices when it's moved, grouped or given neighbors" (seed: Int) {
  [x] = xs("a: circle move 0..99 0", seed: seed) else panic("there's one circle")
  expect xs("circle move 0..99 0; b: square turn 0..9; a: circle move 0..99 0", seed: seed)[2] == x
  expect xs(`{ square }; { a: circle move 0..99 0 }`, seed: seed)[1] == x
  expect xs("a: square opacity 0..1 move 0..99 0 turn 0..9", seed: seed) == [x]
}

test "a longer repeat keeps its earlier copies" (seed: Int) {
  rest = ` move 0..9 0 { circle move 0..9 0 }`
  expect xs("repeat 5{rest}", seed: seed)[..3] == xs("repeat 3{rest}", seed: seed)
}

test "removing an alternative only changes the copies that had chosen it" (seed: Int) {
  (a, b, c) = ("a: circle move 1..2 0", "2 b: circle move 3..4 0", "c: circle move 5..6 0")
  before = xs("repeat 20 \{ choose \{ {a}; {b}; {c} } }", seed: seed)
  after = xs("repeat 20 \{ choose \{ {c}; {b} } }", seed: seed)
  expect before.size == 20 and after.size == 20
  for at, x in before {
    expect if x < 2.5 { after[at] > 2.5 } else { after[at] == x }
  }
}

test "the seed picks the variation, and always the same one" with scenarios {
  with_sketch("circle move 0..99 0", () => {
    drawings = ["", "--seed 1", "-s -2"].map(seed => {
      expect run_command("in -o out.svg {seed}").exit_code == 0
      read_file("out.svg")
    })

    expect drawings[0] == drawings[1] and drawings[1] != drawings[2]
  })
}

// Students keep their seeds, so these mustn't change from one version to the next.
test "a seed gives the choices that it always has" {
  text = `repeat 3..6 { pick: choose { 2 a: circle move 0..99 0; square move -99..0 0 } }`
  marks = expand(parse(text), 42, Limits()).marks
  expect marks.map(mark => mark.placement.frame.origin.x.round_to(3))
    == [-28.533, -28.479, 23.196, 14.38]
}

test "a border makes its choices by their weights" with scenarios {
  text = """
    canvas 600 400
    middle: repeat 3..9 turn 40 \{ triangle move 0 40 scale 30 }
    border: repeat 40 turn 9 \{ choose \{ 3 dot: circle move 0 150 scale 12; tick: square move 0 150 scale 8; 2 nothing; 0 triangle } }
    """

  with_sketch(text, () => {
    expect run_command("in -o out.svg --seed 42") == CommandResult {
      stdout: """
        Seed 42: 32 shapes on a canvas of 600 by 400

        the page: 32 shapes of its own, 32 in all
          middle: repeat    1 drawn
            triangle        7 drawn
          border: repeat    1 drawn
            choose          40 drawn
              dot: circle   21 drawn
              tick: square  4 drawn
              nothing       15 drawn
              triangle      not reached

        """,
    }
  })
}

test "that border keeps its choices when its neighbor is rewritten and moved" with scenarios {
  text = """
    canvas 600 400
    border: repeat 40 turn 9 \{ choose \{ 3 dot: circle move 0 150 scale 12; tick: square move 0 150 scale 8; 2 nothing; 0 triangle } }
    middle: repeat 6 alike turn 60 \{ choose \{ circle; square; triangle } move 0 20..60 scale 30 }
    """

  with_sketch(text, () => {
    expect run_command("in -o out.svg --seed 42") == CommandResult {
      stdout: """
        Seed 42: 31 shapes on a canvas of 600 by 400

        the page: 31 shapes of its own, 31 in all
          border: repeat    1 drawn
            choose          40 drawn
              dot: circle   21 drawn
              tick: square  4 drawn
              nothing       15 drawn
              triangle      not reached
          middle: repeat    1 drawn
            choose          6 drawn
              circle        not reached
              square        not reached
              triangle      6 drawn

        """,
    }
  })
}
