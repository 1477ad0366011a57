// These tests run the real main on a simulated machine.
import server/scenarios {
  CommandResult, check_all_or_nothing, check_concurrent, read_file, run_command,
}
import ./machine { earlier, with_sketch }

test "a sketch becomes an SVG file and an outline" with scenarios {
  with_sketch("canvas 40 20\ncircle scale 10\n", () => {
    expect run_command("in -o out.svg") == CommandResult {
      stdout: """
        Seed 1: 1 shape on a canvas of 40 by 20

        the page: 1 shape of its own, 1 in all
          circle  1 drawn

        """,
    }

    expect read_file("out.svg") == """
      <svg xmlns="http://www.w3.org/2000/svg" width="40" height="20" viewBox="0 0 40 20" stroke-linecap="round" stroke-linejoin="round">
      <rect width="40" height="20" fill="#ffffff"/>
      <circle cx="20" cy="10" r="5" fill="#000000"/>
      </svg>

      """
  })
}

test "a spiral that starts too small to see is drawn once it has grown" with scenarios {
  text = """
    sun: circle scale 50
    spiral scale 0.4
    motif spiral \{ circle; spiral move 1 0 turn 30 scale 1.05 }
    """

  with_sketch(text, () => {
    expect run_command("in -o out.svg --max-depth 120") == CommandResult {
      stdout: """
        Seed 1: 116 shapes on a canvas of 800 by 800

        the page: 1 shape of its own, 116 in all
          sun: circle  1 drawn
          spiral       1 drawn

        motif spiral: 120 copies down to depth 120, 115 shapes of its own, 115 in all
          ! reached the depth limit of 120 (--max-depth)
          circle  115 drawn, 5 too small
          spiral  119 drawn, 1 cut off by a limit

        """,
      stderr: "warning: motif spiral reached the depth limit of 120 (--max-depth)\n",
    }
  })
}

test "a repeat and a motif that lead to growth are followed, however small" with scenarios {
  text = """
    repeat 2 mirror \{ shell }
    motif shell \{ bead scale 5 }
    motif bead \{ circle; block move 1 0 scale 3 }
    motif block \{ square; bead move 0 1 scale 1/2 }
    """

  with_sketch(text, () => {
    expect run_command("in -o out.svg --min-size 20 --max-depth 10") == CommandResult {
      stdout: """
        Seed 1: 8 shapes on a canvas of 800 by 800

        the page: 0 shapes of its own, 8 in all
          repeat   1 drawn
            shell  2 drawn

        motif shell: 2 copies down to depth 1, 0 shapes of its own, 8 in all
          bead  2 drawn

        motif bead: 10 copies down to depth 10, 2 shapes of its own, 8 in all
          circle  2 drawn, 8 too small
          block   8 drawn, 2 cut off by a limit

        motif block: 8 copies down to depth 9, 6 shapes of its own, 8 in all
          ! reached the depth limit of 10 (--max-depth)
          square  6 drawn, 2 too small
          bead    8 drawn

        """,
      stderr: "warning: motif block reached the depth limit of 10 (--max-depth)\n",
    }
  })
}

test "a motif that only might grow, or that's scaled to 0, is still too small" with scenarios {
  text = """
    maybe scale 0.3
    spiral scale 0
    motif maybe \{ circle; maybe move 1 0 scale 0.9..1.2 }
    motif spiral \{ circle; spiral move 1 0 scale 1.05 }
    """

  with_sketch(text, () => {
    expect run_command("in -o out.svg") == CommandResult {
      stdout: """
        Seed 1: 0 shapes on a canvas of 800 by 800

        the page: 0 shapes of its own, 0 in all
          maybe   1 too small
          spiral  1 too small

        motif maybe: not drawn

        motif spiral: not drawn

        """,
      stderr: "warning: the drawing is empty: nothing on the page has a shape that's large enough to see\n",
    }
  })
}

test "an empty drawing comes with a warning" with scenarios {
  with_sketch(
    each("", "circle scale 5", `motif a { circle scale 50 }`, `a; motif a { a; a }`),
    () => {
      expect run_command("in -o out.svg --min-size 6").stderr
        == "warning: the drawing is empty: nothing on the page has a shape that's large enough to see\n"
    },
  )
}

test "a limit that's out of range is refused" with scenarios {
  with_sketch("circle", () => {
    option = each("--max-shapes 0", "--max-depth -1", "--min-size 0", "--min-size nan")
    expect run_command("in -o out.svg {option}").exit_code == 2
  })
}

test "a shape limit can be larger than any list" with scenarios {
  with_sketch("circle", () => {
    limit = each(92337203685477580, Int.max_value())
    expect run_command("in -o out.svg --max-shapes {limit}").exit_code == 0
  })
}

test "the seed picks the variation, and always the same one" with scenarios {
  with_sketch("circle move 0..99 0", () => {
    drawings = ["", "--seed 1", "-s -2"].map(seed => {
      expect run_command("in -o out.svg {seed}").exit_code == 0
      read_file("out.svg")
    })

    expect drawings[0] == drawings[1] and drawings[1] != drawings[2]
  })
}

test "a mistake is shown with its place, and the earlier drawing is kept" with scenarios {
  with_sketch("circle\nsquare turn left\n", () => {
    expect run_command("in -o out.svg") == CommandResult {
      exit_code: 1,
      stderr: "in:2:13: expected an angle in degrees, but found `left`\n",
    }

    expect read_file("out.svg") == earlier
  })
}

test "a missing file or option exits with 2" with scenarios {
  with_sketch("circle", () => {
    expect run_command("x -o out.svg")
      == CommandResult { exit_code: 2, stderr: "sketchbook: \"x\": no such file or folder\n" }
    expect run_command("in").exit_code == 2
  })
}

test "whatever fails, the drawing is the earlier one or the new one" with scenarios {
  with_sketch("circle", () => check_all_or_nothing("in -o out.svg"))
}

test "two runs at once act as if one ran after the other" with scenarios {
  with_sketch("circle", () => check_concurrent("in -o out.svg", "in -o out.svg"))
}

test "a fern's side shoots end by their own count or the fern's" with scenarios {
  text = """
    fern generations 4 scale 100
    motif fern \{
      stem: line 0,0 0,1
      side: fern generations 2 move 0 1 turn 60 scale 0.5
      tip: fern move 0 1 scale 0.8
    }
    """

  with_sketch(text, () => {
    expect run_command("in -o out.svg") == CommandResult {
      stdout: """
        Seed 1: 11 shapes on a canvas of 800 by 800

        the page: 0 shapes of its own, 11 in all
          fern  1 drawn

        motif fern: 11 copies down to depth 4, 11 shapes of its own, 11 in all
          stem: line  11 drawn
          side: fern  5 drawn, 6 ended
          tip: fern   5 drawn, 6 ended

        """,
    }
  })
}

test "a counted spiral can start too small to see, and a vine of them ends by itself"
    with scenarios {
  text = """
    spiral scale 0.4 generations 120
    maybe scale 0.1 generations 6
    vine scale 3
    motif spiral \{ circle; spiral move 1 0 turn 30 scale 1.05 }
    motif maybe \{ circle; choose \{ maybe move 1 0 scale 2 } }
    motif vine \{ curl generations 3; vine move 1 0 scale 1/2 }
    motif curl \{ circle; curl move 1 0 scale 2 }
    """

  with_sketch(text, () => {
    expect run_command("in -o out.svg --max-depth 120") == CommandResult {
      stdout: """
        Seed 1: 130 shapes on a canvas of 800 by 800

        the page: 0 shapes of its own, 130 in all
          spiral  1 drawn
          maybe   1 drawn
          vine    1 drawn

        motif spiral: 120 copies down to depth 120, 115 shapes of its own, 115 in all
          circle  115 drawn, 5 too small
          spiral  119 drawn, 1 ended

        motif maybe: 6 copies down to depth 6, 3 shapes of its own, 3 in all
          circle   3 drawn, 3 too small
          choose   6 drawn
            maybe  5 drawn, 1 ended

        motif vine: 5 copies down to depth 5, 0 shapes of its own, 12 in all
          curl  5 drawn
          vine  4 drawn, 1 too small

        motif curl: 15 copies down to depth 8, 12 shapes of its own, 12 in all
          circle  12 drawn, 3 too small
          curl    10 drawn, 5 ended

        """,
    }
  })
}

test "a tree has a leaf at each tip" with scenarios {
  text = """
    tree generations 3 scale 100
    motif tree \{
      line 0,0 0,1
      repeat 2 mirror \{ tree move 0 1 turn 25 scale 0.7 }
    } ending \{ leaf: circle color green }
    """

  with_sketch(text, () => {
    expect run_command("in -o out.svg") == CommandResult {
      stdout: """
        Seed 1: 15 shapes on a canvas of 800 by 800

        the page: 0 shapes of its own, 15 in all
          tree  1 drawn

        motif tree: 15 copies down to depth 4, 15 shapes of its own, 15 in all
          line            7 drawn
          repeat          7 drawn
            tree          6 drawn, 8 ended
          ending          8 drawn
            leaf: circle  8 drawn

        """,
    }
  })
}

test "a counted tree with no ending has last repeats with no shapes" with scenarios {
  text = """
    tree generations 3 scale 100
    motif tree \{
      line 0,0 0,1
      repeat 2 mirror \{ tree move 0 1 turn 25 scale 0.7 }
    }
    """

  with_sketch(text, () => {
    expect run_command("in -o out.svg") == CommandResult {
      stdout: """
        Seed 1: 7 shapes on a canvas of 800 by 800

        the page: 0 shapes of its own, 7 in all
          tree  1 drawn

        motif tree: 7 copies down to depth 3, 7 shapes of its own, 7 in all
          line    7 drawn
          repeat  3 drawn, 4 with no shapes
            tree  6 drawn

        """,
    }
  })
}

test "an ending is a copy of its motif for the depth limit" with scenarios {
  text = """
    tree generations 3 scale 100
    motif tree \{
      line 0,0 0,1
      repeat 2 mirror \{ tree move 0 1 turn 25 scale 0.7 }
    } ending \{ leaf: circle color green }
    """

  with_sketch(text, () => {
    expect run_command("in -o out.svg --max-depth 3") == CommandResult {
      stdout: """
        Seed 1: 7 shapes on a canvas of 800 by 800

        the page: 0 shapes of its own, 7 in all
          tree  1 drawn

        motif tree: 7 copies down to depth 3, 7 shapes of its own, 7 in all
          ! reached the depth limit of 3 (--max-depth)
          line            7 drawn
          repeat          7 drawn
            tree          6 drawn, 8 cut off by a limit
          ending          not reached
            leaf: circle  not reached

        """,
      stderr: "warning: motif tree reached the depth limit of 3 (--max-depth)\n",
    }
  })
}

test "each stage of the Koch curve is drawn by its endings alone" with scenarios {
  text = """
    first: koch move -300 200 scale 600 generations 0
    second: koch move -300 -50 scale 600 generations 1
    third: koch move -300 -300 scale 600 generations 2
    motif koch \{
      a: koch scale 1/3
      b: koch move 1/3 0 turn 60 scale 1/3
      c: koch move 1/3 0 turn 60 move 1/3 0 turn -120 scale 1/3
      d: koch move 2/3 0 scale 1/3
    } ending \{ a: line 0,0 1,0 pen 0.02 }
    """

  with_sketch(text, () => {
    expect run_command("in -o out.svg") == CommandResult {
      stdout: """
        Seed 1: 21 shapes on a canvas of 800 by 800

        the page: 0 shapes of its own, 21 in all
          first: koch   1 ended
          second: koch  1 drawn
          third: koch   1 drawn

        motif koch: 27 copies down to depth 3, 21 shapes of its own, 21 in all
          a: koch    1 drawn, 5 ended
          b: koch    1 drawn, 5 ended
          c: koch    1 drawn, 5 ended
          d: koch    1 drawn, 5 ended
          ending     21 drawn
            a: line  21 drawn

        """,
    }
  })
}

test "two motifs share a count, and an ending can start another" with scenarios {
  text = """
    long generations 4 scale 300
    motif long \{ long scale 0.6; short move 0.6 0 scale 0.4 } ending \{ square }
    motif short \{ long } ending \{ bud generations 2 }
    motif bud \{ circle; bud move 0 1 scale 1/2 }
    """

  with_sketch(text, () => {
    expect run_command("in -o out.svg") == CommandResult {
      stdout: """
        Seed 1: 11 shapes on a canvas of 800 by 800

        the page: 0 shapes of its own, 11 in all
          long  1 drawn

        motif long: 12 copies down to depth 5, 5 shapes of its own, 11 in all
          long      4 drawn, 3 ended
          short     4 drawn, 3 ended
          ending    5 drawn
            square  5 drawn

        motif short: 7 copies down to depth 5, 0 shapes of its own, 10 in all
          long    2 drawn, 2 ended
          ending  3 drawn
            bud   3 drawn

        motif bud: 6 copies down to depth 7, 6 shapes of its own, 6 in all
          circle  6 drawn
          bud     3 drawn, 3 ended

        """,
    }
  })
}

test "an ending that leads back to its motif is shown as a mistake" with scenarios {
  text = """
    tree generations 3 scale 100
    motif bud \{ circle; tree scale 0.1 }
    motif tree \{ line 0,0 0,1; tree move 0 1 scale 0.7 } ending \{ bud }
    """

  with_sketch(text, () => {
    expect run_command("in -o out.svg") == CommandResult {
      exit_code: 1,
      stderr: "in:3:54: this ending leads back to its own motif, `tree`\n",
    }
  })
}

test "an until ends each tile by its size, unless a count does first" with scenarios {
  text = """
    even: tile turn 17 scale 81 until 27
    few: tile move 200 0 scale 81 until 27 generations 2
    flat: tile move -200 0 stretch 27 1 until 27
    motif tile \{
      third: tile turn 40 scale 1/3
      half: tile move 1/2 0 scale 1/2
      most: tile move 0 1/2 scale 3/4
    } ending \{ square }
    """

  with_sketch(text, () => {
    expect run_command("in -o out.svg") == CommandResult {
      stdout: """
        Seed 1: 29 shapes on a canvas of 800 by 800

        the page: 0 shapes of its own, 29 in all
          even: tile  1 drawn
          few: tile   1 drawn
          flat: tile  1 drawn

        motif tile: 42 copies down to depth 5, 29 shapes of its own, 29 in all
          third: tile  2 drawn, 11 ended
          half: tile   3 drawn, 10 ended
          most: tile   5 drawn, 8 ended
          ending       29 drawn
            square     29 drawn

        """,
    }
  })
}
