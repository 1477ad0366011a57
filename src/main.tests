// These tests run the real main on a simulated machine.
import server/scenarios {
  CommandResult, check_all_or_nothing, check_concurrent, read_file, run_command,
}
import ./machine { earlier, with_sketch }

test "a sketch becomes an SVG file and an outline" with scenarios {
  with_sketch("canvas 40 20\ncircle scale 10\n", () => {
    expect run_command("in -o out.svg") == CommandResult {
      stdout: """
        Seed 1: 1 shape on a canvas of 40 by 20

        the page: 1 shape of its own, 1 in all
          circle  1 drawn

        """,
    }

    expect read_file("out.svg") == """
      <svg xmlns="http://www.w3.org/2000/svg" width="40" height="20" viewBox="0 0 40 20" stroke-linecap="round" stroke-linejoin="round">
      <rect width="40" height="20" fill="#ffffff"/>
      <circle cx="20" cy="10" r="5" fill="#000000"/>
      </svg>

      """
  })
}

test "README.md's first drawing runs as shown" with scenarios {
  text = """
    ring: repeat 6 turn 60 \{ petal move 0 150 scale 100 }

    motif petal \{
      blade: circle stretch 1 2 color teal
      heart: circle scale 0.2..0.6 color gold
    }
    """

  with_sketch(text, () => {
    expect run_command("in --out flower.svg") == CommandResult {
      stdout: """
        Seed 1: 12 shapes on a canvas of 800 by 800

        the page: 0 shapes of its own, 12 in all
          ring: repeat  1 drawn
            petal       6 drawn

        motif petal: 6 copies down to depth 1, 12 shapes of its own, 12 in all
          blade: circle  6 drawn
          heart: circle  6 drawn

        """,
    }
  })
}

test "an empty drawing comes with a warning" with scenarios {
  with_sketch(
    each("", "circle scale 5", `motif a { circle scale 50 }`, `a; motif a { a; a }`),
    () => {
      expect run_command("in -o out.svg --min-size 6").stderr
        == "warning: the drawing is empty: nothing on the page has a shape that's large enough to see\n"
    },
  )
}

test "a limit that's out of range is refused" with scenarios {
  with_sketch("circle", () => {
    option = each("--max-shapes 0", "--max-depth -1", "--min-size 0", "--min-size nan")
    expect run_command("in -o out.svg {option}").exit_code == 2
  })
}

test "a shape limit can be larger than any list" with scenarios {
  with_sketch("circle", () => {
    limit = each(92337203685477580, Int.max_value())
    expect run_command("in -o out.svg --max-shapes {limit}").exit_code == 0
  })
}

test "a mistake is shown with its place, and the earlier drawing is kept" with scenarios {
  with_sketch("circle\nsquare turn left\n", () => {
    expect run_command("in -o out.svg") == CommandResult {
      exit_code: 1,
      stderr: "in:2:13: expected an angle in degrees, but found `left`\n",
    }

    expect read_file("out.svg") == earlier
  })
}

test "a name that's used again inside unnamed braces is shown as a mistake" with scenarios {
  text = """
    leaf: circle scale 9
    repeat 2 mirror \{ leaf: square }
    """

  with_sketch(text, () => {
    expect run_command("in -o out.svg") == CommandResult {
      exit_code: 1,
      stderr: "in:2:19: there's already a branch named `leaf` in this motif or named branch\n",
    }
  })
}

test "a missing file or option exits with 2" with scenarios {
  with_sketch("circle", () => {
    expect run_command("x -o out.svg")
      == CommandResult { exit_code: 2, stderr: "sketchbook: \"x\": no such file or folder\n" }
    expect run_command("in").exit_code == 2
  })
}

test "whatever fails, the drawing is the earlier one or the new one" with scenarios {
  with_sketch("circle", () => check_all_or_nothing("in -o out.svg"))
}

test "two runs at once act as if one ran after the other" with scenarios {
  with_sketch("circle", () => check_concurrent("in -o out.svg", "in -o out.svg"))
}
