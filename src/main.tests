// These tests run the real main on a simulated machine.
import server/scenarios {
  CommandResult, check_all_or_nothing, check_concurrent, read_file, run_command,
}
import ./machine { earlier, with_sketch }

test "a sketch becomes an SVG file and an outline" with scenarios {
  with_sketch("canvas 40 20\ncircle scale 10\n", () => {
    expect run_command("in -o out.svg") == CommandResult {
      stdout: """
        Seed 1: 1 shape on a canvas of 40 by 20

        the page: 1 shape of its own, 1 in all
          circle  1 drawn

        """,
    }

    expect read_file("out.svg") == """
      <svg xmlns="http://www.w3.org/2000/svg" width="40" height="20" viewBox="0 0 40 20" stroke-linecap="round" stroke-linejoin="round">
      <rect width="40" height="20" fill="#ffffff"/>
      <circle cx="20" cy="10" r="5" fill="#000000"/>
      </svg>

      """
  })
}

test "a spiral that starts too small to see is drawn once it has grown" with scenarios {
  text = """
    sun: circle scale 50
    spiral scale 0.4
    motif spiral \{ circle; spiral move 1 0 turn 30 scale 1.05 }
    """

  with_sketch(text, () => {
    expect run_command("in -o out.svg --max-depth 120") == CommandResult {
      stdout: """
        Seed 1: 116 shapes on a canvas of 800 by 800

        the page: 1 shape of its own, 116 in all
          sun: circle  1 drawn
          spiral       1 drawn

        motif spiral: 120 copies down to depth 120, 115 shapes of its own, 115 in all
          ! reached the depth limit of 120 (--max-depth)
          circle  115 drawn, 5 too small
          spiral  119 drawn, 1 cut off by a limit

        """,
      stderr: "warning: motif spiral reached the depth limit of 120 (--max-depth)\n",
    }
  })
}

test "a repeat and a motif that lead to growth are followed, however small" with scenarios {
  text = """
    repeat 2 mirror \{ shell }
    motif shell \{ bead scale 5 }
    motif bead \{ circle; block move 1 0 scale 3 }
    motif block \{ square; bead move 0 1 scale 1/2 }
    """

  with_sketch(text, () => {
    expect run_command("in -o out.svg --min-size 20 --max-depth 10") == CommandResult {
      stdout: """
        Seed 1: 8 shapes on a canvas of 800 by 800

        the page: 0 shapes of its own, 8 in all
          repeat   1 drawn
            shell  2 drawn

        motif shell: 2 copies down to depth 1, 0 shapes of its own, 8 in all
          bead  2 drawn

        motif bead: 10 copies down to depth 10, 2 shapes of its own, 8 in all
          circle  2 drawn, 8 too small
          block   8 drawn, 2 cut off by a limit

        motif block: 8 copies down to depth 9, 6 shapes of its own, 8 in all
          ! reached the depth limit of 10 (--max-depth)
          square  6 drawn, 2 too small
          bead    8 drawn

        """,
      stderr: "warning: motif block reached the depth limit of 10 (--max-depth)\n",
    }
  })
}

test "a motif that only might grow, or that's scaled to 0, is still too small" with scenarios {
  text = """
    maybe scale 0.3
    spiral scale 0
    motif maybe \{ circle; maybe move 1 0 scale 0.9..1.2 }
    motif spiral \{ circle; spiral move 1 0 scale 1.05 }
    """

  with_sketch(text, () => {
    expect run_command("in -o out.svg") == CommandResult {
      stdout: """
        Seed 1: 0 shapes on a canvas of 800 by 800

        the page: 0 shapes of its own, 0 in all
          maybe   1 too small
          spiral  1 too small

        motif maybe: not drawn

        motif spiral: not drawn

        """,
      stderr: "warning: the drawing is empty: nothing on the page has a shape that's large enough to see\n",
    }
  })
}

test "an empty drawing comes with a warning" with scenarios {
  with_sketch(
    each("", "circle scale 5", `motif a { circle scale 50 }`, `a; motif a { a; a }`),
    () => {
      expect run_command("in -o out.svg --min-size 6").stderr
        == "warning: the drawing is empty: nothing on the page has a shape that's large enough to see\n"
    },
  )
}

test "a limit that's out of range is refused" with scenarios {
  with_sketch("circle", () => {
    option = each("--max-shapes 0", "--max-depth -1", "--min-size 0", "--min-size nan")
    expect run_command("in -o out.svg {option}").exit_code == 2
  })
}

test "a shape limit can be larger than any list" with scenarios {
  with_sketch("circle", () => {
    limit = each(92337203685477580, Int.max_value())
    expect run_command("in -o out.svg --max-shapes {limit}").exit_code == 0
  })
}

test "the seed picks the variation, and always the same one" with scenarios {
  with_sketch("circle move 0..99 0", () => {
    drawings = ["", "--seed 1", "-s -2"].map(seed => {
      expect run_command("in -o out.svg {seed}").exit_code == 0
      read_file("out.svg")
    })

    expect drawings[0] == drawings[1] and drawings[1] != drawings[2]
  })
}

test "a mistake is shown with its place, and the earlier drawing is kept" with scenarios {
  with_sketch("circle\nsquare turn left\n", () => {
    expect run_command("in -o out.svg") == CommandResult {
      exit_code: 1,
      stderr: "in:2:13: expected an angle in degrees, but found `left`\n",
    }

    expect read_file("out.svg") == earlier
  })
}

test "a missing file or option exits with 2" with scenarios {
  with_sketch("circle", () => {
    expect run_command("x -o out.svg")
      == CommandResult { exit_code: 2, stderr: "sketchbook: \"x\": no such file or folder\n" }
    expect run_command("in").exit_code == 2
  })
}

test "whatever fails, the drawing is the earlier one or the new one" with scenarios {
  with_sketch("circle", () => check_all_or_nothing("in -o out.svg"))
}

test "two runs at once act as if one ran after the other" with scenarios {
  with_sketch("circle", () => check_concurrent("in -o out.svg", "in -o out.svg"))
}
