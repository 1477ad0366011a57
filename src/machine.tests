// A simulated machine, on which tests run the real main.
import server/scenarios
import ./main

// It's longer than any outline that's saved over it, so a file that isn't replaced whole would
// show.
pub const earlier: Text = "earlier\n".repeat(100)

// Runs a test's commands on a machine with a sketch in `in`, and an earlier drawing and outline.
pub fn with_sketch(text: Str, scene: fn()) {
  scenarios.run(
    main.main,
    autostart: false,
    files: [("in", text), ("out.svg", earlier), ("notes/old.txt", earlier)],
    scene,
  )
}
