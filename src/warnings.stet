// What to tell a student about the parts of a sketch that weren't drawn.
import ./expand { Drawing }
import ./limits { Limits, Reached }
import ./sketch { Sketch }

// Returns one line for each.
pub fn warnings(sketch: Sketch, limits: Limits, drawing: Drawing) -> List<Text> {
  // No limit that was reached goes without a line.
  claim result.size >= drawing.reached.size

  if drawing.marks.is_empty() and drawing.reached.is_empty() {
    return ["the drawing is empty: nothing on the page has a shape that's large enough to see"]
  }

  drawing.reached.map(reached => "{sketch.title(reached.motif)} {what_happened(reached, limits)}")
}

pub fn what_happened(reached: Reached, limits: Limits) -> Text {
  match reached.limit {
    :shapes => "reached the shape limit of {limits.shapes.with_commas()} (--max-shapes)"
    :depth => "reached the depth limit of {limits.depth.with_commas()} (--max-depth)"
    :steps =>
      "reached the {limits.steps.with_commas()} steps that the shape limit allows (--max-shapes)"
    :range => "has parts that are too large or too far away to draw"
  }
}
