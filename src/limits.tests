// Examples of what each limit leaves out, and of the motif that its warning names.
import server/scenarios { CommandResult, read_file, run_command }
import ./drawings { limits_reached, xs }
import ./expand { expand }
import ./machine { with_sketch }
import ./parse { parse }

test "a drawing that just fits reaches no limit" {
  text = `a; motif a { circle; circle }`
  expect limits_reached(text, Limits { shapes: 2, depth: 1, steps: 3 }) == []
  expect limits_reached(text, Limits { shapes: 1, depth: 1, steps: 3 }) == [(:shapes, "a")]
  expect limits_reached(text, Limits { shapes: 2, depth: 0, steps: 3 }) == [(:depth, "a")]
  expect limits_reached(text, Limits { shapes: 2, depth: 1, steps: 2 }) == [(:steps, "a")]
}

test "the depth limit cuts only the branches that reach it, and names each motif" {
  text = `a; b; circle move 9 0; motif a { circle; a }; motif b { circle move 5 0; b }`
  expect xs(text, Limits(depth: 2)) == [0.0, 0.0, 5.0, 5.0, 9.0]
  expect limits_reached(text, Limits(depth: 2)) == [(:depth, "a"), (:depth, "b")]
  expect xs(text, Limits(depth: 0)) == [9.0]
}

test "a copy that's too small doesn't count as reaching the depth limit" {
  expect limits_reached(`a; motif a { circle; a scale 0.5 }`, Limits(depth: 2)) == []
}

test "the shape limit keeps the largest copies on both sides" {
  text = `a scale 64; motif a { a move -1 0 scale 0.5; circle; a move 1 0 scale 0.5 }`
  expect xs(text, Limits(shapes: 7)) == [-96.0, -64.0, -32.0, 0.0, 32.0, 64.0, 96.0]
  expect limits_reached(text, Limits(shapes: 7)) == [(:shapes, "a")]
}

test "the shape limit keeps a large shape that comes after many small ones" {
  dots = `repeat 4 move 1 0 { circle }`
  frame = each("square move 9 0 scale 50", "frame move 9 0")
  text = "{dots}; {frame}; motif frame \{ square scale 50 }"
  expect xs(text, Limits(shapes: 3)) == [0.0, 1.0, 9.0]
  expect limits_reached(text, Limits(shapes: 3)) == [(:shapes, "page")]
}

test "a large copy's small shapes give way to a smaller copy's large ones" {
  text = `a scale 9; a move 9 0 scale 8; motif a { repeat 3 { circle scale 0.1 }; square }`
  expect expand(parse(text), 1, Limits(shapes: 2)).marks.all(mark => mark.shape.form != :circle)
}

test "shapes off the canvas count toward the shape limit" {
  text = `repeat 2 { circle move 9000 0 scale 9 }; circle`
  expect xs(text, Limits(shapes: 2)) == [9000.0, 9000.0]
}

test "work that draws nothing still stops" {
  limits = Limits { shapes: 10, depth: 100, steps: 5000 }
  expect limits_reached(`repeat 1e9 { repeat 1e9 {} }`, limits) == []
  expect limits_reached(`a; motif a { repeat 1e9 { circle scale 0.1 }; circle }`, limits) == []

  rare = `repeat 1e9 { choose { 1e9 nothing; 1e-9 circle } }`
  expect limits_reached("repeat 1e9 \{ {rare} }", limits) == [(:steps, "page")]
  expect limits_reached("a; motif a \{ {rare}; circle }", limits) == [(:steps, "a")]
}

test "a motif that keeps branching and hardly ever draws still stops" {
  text = `a; motif a { a; a; choose { 1e9 nothing; 1e-9 circle } }`
  expect limits_reached(text, Limits { shapes: 10, depth: 100, steps: 5000 }) == [(:steps, "a")]
}

test "a motif that grows without end stops before its numbers overflow" {
  text = `a; motif a { circle; a scale 1000 }`
  expect xs(text).size == 6
  expect limits_reached(text) == [(:range, "a")]
}

test "a repeat that grows without end stops there too, and leaves the steps for the rest" {
  text = `repeat 1e9 scale 1000 { dot }; dot move 9 0; motif dot { circle }`
  limits = Limits { shapes: 99, depth: 9, steps: 5000 }
  expect xs(text, limits) == [0.0, 0.0, 0.0, 0.0, 0.0, 0.0, 9.0]
  expect limits_reached(text, limits) == [(:range, "page")]
}

test "the warnings about steps and range name the runaway, and not what it holds" {
  weed = `weed; motif weed { leaf; weed }; motif leaf`
  limits = Limits { shapes: 99, depth: 99, steps: 40 }
  expect limits_reached("{weed} \{ repeat 9 \{ circle } }", limits) == [(:steps, "weed")]

  // The first leaf is inside just one weed, so it wins the tie.
  far = each("nothing scale 1e9 scale 1e9", `repeat 3 scale 1e9 { circle }`)
  expect limits_reached("{weed} \{ circle; {far} }", Limits(depth: 9))
      .filter(each => each.0 == :range)
    == [(:range, "leaf"), (:range, "weed")]
}

test "a copy that's out of range isn't around its own branch" {
  expect limits_reached(`a; motif a { b scale 1e9 scale 1e9 }; motif b { circle }`)
    == [(:range, "a")]
}

test "each limit that's reached is a warning that names the motif" with scenarios {
  with_sketch(`a; b; motif a { circle; a }; motif b { circle; b scale 1000 }`, () => {
    expect run_command("in -o out.svg --max-shapes 3").stderr == """
      warning: motif b has parts that are too large or too far away to draw
      warning: motif b reached the shape limit of 3 (--max-shapes)

      """

    run = run_command("in -o out.svg")
    expect run.exit_code == 0
    expect run.stderr == """
      warning: motif b has parts that are too large or too far away to draw
      warning: motif a reached the depth limit of 1,000 (--max-depth)

      """
    expect read_file("out.svg")?.count("<circle") == 1006
  })
}

test "the shape warning names the vine that runs away, and not its leaf" with scenarios {
  text = """
    vine scale 60
    motif vine \{ leaf; vine move 0 1 turn 20; vine move 0 1 turn -20 }
    motif leaf \{ circle stretch 0.4 1 }
    """

  with_sketch(text, () => {
    expect run_command("in -o out.svg") == CommandResult {
      stdout: """
        Seed 1: 100,000 shapes on a canvas of 800 by 800

        the page: 0 shapes of its own, 100,000 in all
          vine  1 drawn

        motif vine: 200,001 copies down to depth 18, 0 shapes of its own, 100,000 in all
          ! reached the shape limit of 100,000 (--max-shapes)
          leaf  100,001 drawn, 100,000 cut off by a limit
          vine  100,000 drawn, 100,001 cut off by a limit
          vine  100,000 drawn, 100,001 cut off by a limit

        motif leaf: 100,001 copies down to depth 18, 100,000 shapes of its own, 100,000 in all
          circle  100,000 drawn, 1 cut off by a limit

        """,
      stderr: "warning: motif vine reached the shape limit of 100,000 (--max-shapes)\n",
    }
  })
}

test "a motif isn't named for holding a runaway, or for containing itself harmlessly"
    with scenarios {
  text = """
    garden
    motif garden \{ vine scale 60 }
    motif vine \{ rose; vine move 0 1 turn 20; vine move 0 1 turn -20 }
    motif rose \{ circle; rose scale 0.5 }
    """

  with_sketch(text, () => {
    expect run_command("in -o out.svg --max-shapes 20") == CommandResult {
      stdout: """
        Seed 1: 20 shapes on a canvas of 800 by 800

        the page: 0 shapes of its own, 20 in all
          garden  1 drawn

        motif garden: 1 copy down to depth 1, 0 shapes of its own, 20 in all
          vine  1 drawn

        motif vine: 41 copies down to depth 7, 0 shapes of its own, 20 in all
          ! reached the shape limit of 20 (--max-shapes)
          rose  21 drawn, 20 cut off by a limit
          vine  20 drawn, 21 cut off by a limit
          vine  20 drawn, 21 cut off by a limit

        motif rose: 21 copies down to depth 7, 20 shapes of its own, 20 in all
          circle  20 drawn, 1 cut off by a limit
          rose    21 cut off by a limit

        """,
      stderr: "warning: motif vine reached the shape limit of 20 (--max-shapes)\n",
    }
  })
}

test "the depth warning names the weed that runs away, and is given once" with scenarios {
  text = """
    weed scale 60
    motif weed \{ leaf; weed move 0 1 turn 20 }
    motif leaf \{ circle stretch 0.4 1 }
    """

  with_sketch(text, () => {
    expect run_command("in -o out.svg --max-depth 5") == CommandResult {
      stdout: """
        Seed 1: 4 shapes on a canvas of 800 by 800

        the page: 0 shapes of its own, 4 in all
          weed  1 drawn

        motif weed: 5 copies down to depth 5, 0 shapes of its own, 4 in all
          ! reached the depth limit of 5 (--max-depth)
          leaf  4 drawn, 1 cut off by a limit
          weed  4 drawn, 1 cut off by a limit

        motif leaf: 4 copies down to depth 5, 4 shapes of its own, 4 in all
          circle  4 drawn

        """,
      stderr: "warning: motif weed reached the depth limit of 5 (--max-depth)\n",
    }
  })
}

test "of motifs with one copy each, the innermost is named" with scenarios {
  text = """
    row scale 10
    motif row \{ repeat 9 move 2 0 \{ dot } }
    motif dot \{ circle }
    """

  with_sketch(text, () => {
    expect run_command("in -o out.svg --max-shapes 4") == CommandResult {
      stdout: """
        Seed 1: 4 shapes on a canvas of 800 by 800

        the page: 0 shapes of its own, 4 in all
          row  1 drawn

        motif row: 1 copy down to depth 1, 0 shapes of its own, 4 in all
          repeat  1 drawn
            dot   5 drawn, 4 cut off by a limit

        motif dot: 5 copies down to depth 2, 4 shapes of its own, 4 in all
          ! reached the shape limit of 4 (--max-shapes)
          circle  4 drawn, 1 cut off by a limit

        """,
      stderr: "warning: motif dot reached the shape limit of 4 (--max-shapes)\n",
    }
  })
}

test "the shape limit allows a million steps, and 20 for each shape" with scenarios {
  text = """
    repeat 1e9 \{ choose \{ 1e9 nothing; 1e-9 circle } }
    """

  with_sketch(text, () => {
    expect run_command("in -o out.svg --max-shapes 1") == CommandResult {
      stdout: """
        Seed 1: 0 shapes on a canvas of 800 by 800

        the page: 0 shapes of its own, 0 in all
          ! reached the 1,000,020 steps that the shape limit allows (--max-shapes)
          repeat       1 cut short by a limit
            choose     333,340 drawn
              nothing  333,339 drawn, 1 cut off by a limit
              circle   not reached

        """,
      stderr: "warning: the page reached the 1,000,020 steps that the shape limit allows (--max-shapes)\n",
    }
  })
}

test "the range warning names the motif that has grown too large" with scenarios {
  text = """
    burst scale 2
    motif burst \{ circle pen 0.01; burst scale 1000 }
    """

  with_sketch(text, () => {
    expect run_command("in -o out.svg") == CommandResult {
      stdout: """
        Seed 1: 5 shapes on a canvas of 800 by 800

        the page: 0 shapes of its own, 5 in all
          burst  1 drawn

        motif burst: 5 copies down to depth 5, 5 shapes of its own, 5 in all
          ! has parts that are too large or too far away to draw
          circle  5 drawn
          burst   4 drawn, 1 cut off by a limit

        """,
      stderr: "warning: motif burst has parts that are too large or too far away to draw\n",
    }
  })
}
