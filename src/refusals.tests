// These tests run the real main with outputs that it has to refuse, on a simulated machine.
import server/scenarios { CommandResult, read_file, run_command, write_file }
import ./machine { earlier, with_sketch }

const dot = "circle scale 10"
const other = "square scale 40\n"

fn refusal(option: Str, name: Str) -> CommandResult {
  CommandResult {
    exit_code: 2,
    stderr: "sketchbook: {option} {name} ends in .sketch, which is only for sketches\n",
  }
}

test "a name that ends in .sketch is a wrong option, and nothing is written" with scenarios {
  name = each("b.sketch", "a.sketch", "New.SKETCH", "./new.svg.sKeTcH", ".sketch", "no/b.sketch")
  with_sketch(dot, () => {
    write_file("a.sketch", dot)
    write_file("b.sketch", other)
    before = read_file(name)
    expect run_command("a.sketch -o a.svg --outline {name}") == refusal("--outline", name)
    expect run_command("a.sketch -o {name} --outline a.txt") == refusal("--out", name)
    expect read_file(name) == before and read_file("b.sketch") == other
    expect read_file("a.svg") is none and read_file("a.txt") is none
  })
}

test "like any wrong option, it's refused before the sketch is read" with scenarios {
  source = each("bad.sketch", "missing.sketch")
  with_sketch(dot, () => {
    write_file("bad.sketch", "circle scale")
    write_file("b.sketch", other)
    expect run_command("{source} -o b.sketch") == refusal("--out", "b.sketch")
  })
}

test "a name can have .sketch anywhere but at its end" with scenarios {
  (out, outline) = each(("a.sketch.svg", "a.sketch.txt"), ("sketch", "a.sketches"))
  with_sketch(dot, () => {
    write_file("a.sketch", dot)
    run = run_command("a.sketch -o {out} --outline {outline}")
    expect run.exit_code == 0 and read_file(outline) == run.stdout
    expect read_file(out)?.count("<circle") == 1
  })
}

test "the sketch is never overwritten" with scenarios {
  with_sketch("circle", () => {
    expect run_command("in -o ./in")
      == CommandResult { exit_code: 2, stderr: "sketchbook: --out names the sketch itself\n" }
    expect read_file("in") == "circle"
  })
}

test "the outline never takes the place of the sketch or the drawing" with scenarios {
  (out, file, target) = each(
    ("out.svg", "in", "sketch"),
    ("new.svg", "./in", "sketch"),
    ("out.svg", "./out.svg", "drawing"),
    ("new.svg", "new.svg", "drawing"),
    ("new.svg", "notes/../new.svg", "drawing"),
  )

  with_sketch(dot, () => {
    expect run_command("in -o {out} --outline {file}") == CommandResult {
      exit_code: 2,
      stderr: "sketchbook: --outline {file} is the {target} itself\n",
    }

    expect read_file("in") == dot
    expect read_file("out.svg") == earlier and read_file("new.svg") is none
  })
}
