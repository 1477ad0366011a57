// These tests run the real main with --outline, on a simulated machine.
import server/scenarios { CommandResult, check_concurrent, read_file, run_command }
import ./machine { earlier, with_sketch }

const dot = "circle scale 10"

const weed = `weed scale 30; motif weed { circle; weed move 0 1 turn 20 }`
const weed_options = "--seed 7 --max-depth 4"
const weed_warning = "warning: motif weed reached the depth limit of 4 (--max-depth)\n"
const weed_outline = """
  Seed 7: 4 shapes on a canvas of 800 by 800

  the page: 0 shapes of its own, 4 in all
    weed  1 drawn

  motif weed: 4 copies down to depth 4, 4 shapes of its own, 4 in all
    ! reached the depth limit of 4 (--max-depth)
    circle  4 drawn
    weed    3 drawn, 1 cut off by a limit

  """

fn is_drawing(path: Str) -> Bool { read_file(path) is some(text) and text.ends_with("</svg>\n") }

test "the outline is saved to a new file, and still printed" with scenarios {
  text = """
    ring: repeat 6 turn 60 \{ petal move 0 100 scale 40 }
    motif petal \{ circle stretch 1 2; heart: square scale 0.3 color gold }
    """

  expected = """
    Seed 1: 12 shapes on a canvas of 800 by 800

    the page: 0 shapes of its own, 12 in all
      ring: repeat  1 drawn
        petal       6 drawn

    motif petal: 6 copies down to depth 1, 12 shapes of its own, 12 in all
      circle         6 drawn
      heart: square  6 drawn

    """

  with_sketch(text, () => {
    expect run_command("in -o new.svg --outline new.txt") == CommandResult { stdout: expected }
    expect read_file("new.txt") == expected

    expect run_command("in -o out.svg") == CommandResult { stdout: expected }
    expect read_file("new.svg") == read_file("out.svg")
  })
}

test "a saved outline replaces the old one, with its ! lines and without the warnings"
    with scenarios {
  with_sketch(weed, () => {
    expect run_command("--outline notes/old.txt in -o out.svg {weed_options}")
      == CommandResult { stdout: weed_outline, stderr: weed_warning }
    expect read_file("notes/old.txt") == weed_outline
  })
}

test "an empty drawing's outline is saved" with scenarios {
  expected = """
    Seed 1: 0 shapes on a canvas of 800 by 800

    the page: 0 shapes of its own, 0 in all
      circle  1 too small

    """

  with_sketch("circle scale 0.1", () => {
    expect run_command("in -o out.svg --outline new.txt") == CommandResult {
      stdout: expected,
      stderr: "warning: the drawing is empty: nothing on the page has a shape that's large enough to see\n",
    }

    expect read_file("new.txt") == expected
  })
}

test "no outline is saved after a mistake, a wrong option or a drawing that isn't saved"
    with scenarios {
  (text, arguments, exit_code) = each(
    ("circle scale", "in -o out.svg", 1),
    (dot, "in -o out.svg --max-shapes 0", 2),
    (dot, "in -o out.svg --unknown", 2),
    (dot, "in", 2),
    (dot, "in -o in", 2),
    (dot, "missing -o out.svg", 2),
    (dot, "in -o missing/out.svg", 2),
  )

  with_sketch(text, () => {
    for file in ["notes/old.txt", "new.txt"] {
      run = run_command("--outline {file} {arguments}")
      expect run.exit_code == exit_code and run.stdout == ""
    }

    expect read_file("notes/old.txt") == earlier and read_file("new.txt") is none
  })
}

test "--outline needs a file" with scenarios {
  with_sketch(dot, () => {
    run = run_command("in -o out.svg --outline")
    expect run.exit_code == 2 and run.stdout == "" and run.stderr.contains("--outline")
    expect read_file("out.svg") == earlier
  })
}

test "an outline that can't be saved is named, and the rest of the run is done" with scenarios {
  (file, reason) = each(
    ("missing/new.txt", "no such file or folder"),
    ("notes", "it's a folder"),
    ("in/new.txt", "it isn't a folder"),
  )

  with_sketch(weed, () => {
    expect run_command("in -o notes/new.svg --outline {file} {weed_options}") == CommandResult {
      exit_code: 2,
      stdout: weed_outline,
      stderr: "{weed_warning}sketchbook: \"{file}\": {reason}\n",
    }

    expect is_drawing("notes/new.svg")
  })
}

test "whatever fails, each file is whole, and the outline is no newer than the drawing"
    with scenarios {
  with_sketch(weed, () => {
    expect run_command("in -o new.svg {weed_options}").exit_code == 0
    new_drawing = read_file("new.svg")

    run = simulate(() => run_command("in -o out.svg --outline notes/old.txt {weed_options}"))

    (drawing, outline) = (read_file("out.svg"), read_file("notes/old.txt"))
    expect drawing == earlier or drawing == new_drawing
    expect outline == earlier or (outline == weed_outline and drawing == new_drawing)
    if run.exit_code == 0 {
      expect outline == weed_outline and run.stdout == weed_outline
    }
  })
}

test "two runs can save one outline at once" with scenarios {
  command = "in -o out.svg --outline notes/old.txt"
  with_sketch(dot, () => check_concurrent(command, command))
}
