// These tests run the real main with outputs that are named like sketches, on a simulated machine.
import server/scenarios { CommandResult, read_file, run_command }
import ./main

const other = "square scale 40\n"

fn with_sketches(scene: fn()) {
  scenarios.run(
    main.main,
    autostart: false,
    files: [("a.sketch", "circle scale 9\n"), ("b.sketch", other), ("bad.sketch", "circle scale")],
    scene,
  )
}

fn refusal(option: Str, name: Str) -> CommandResult {
  CommandResult {
    exit_code: 2,
    stderr: "sketchbook: {option} {name} ends in .sketch, which is only for sketches\n",
  }
}

test "a name that ends in .sketch is a wrong option, and nothing is written" with scenarios {
  name = each("b.sketch", "a.sketch", "New.SKETCH", "./new.svg.sKeTcH", ".sketch", "no/b.sketch")
  with_sketches(() => {
    before = read_file(name)
    expect run_command("a.sketch -o a.svg --outline {name}") == refusal("--outline", name)
    expect run_command("a.sketch -o {name} --outline a.txt") == refusal("--out", name)
    expect read_file(name) == before and read_file("b.sketch") == other
    expect read_file("a.svg") is none and read_file("a.txt") is none
  })
}

test "like any wrong option, it's refused before the sketch is read" with scenarios {
  source = each("bad.sketch", "missing.sketch")
  with_sketches(() => {
    expect run_command("{source} -o b.sketch") == refusal("--out", "b.sketch")
  })
}

test "a name can have .sketch anywhere but at its end" with scenarios {
  (out, outline) = each(("a.sketch.svg", "a.sketch.txt"), ("sketch", "a.sketches"))
  with_sketches(() => {
    run = run_command("a.sketch -o {out} --outline {outline}")
    expect run.exit_code == 0 and read_file(outline) == run.stdout
    expect read_file(out)?.count("<circle") == 1
  })
}
