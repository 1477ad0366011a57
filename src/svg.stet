// Writes marks as SVG. Each is a plain element in the canvas's pixels, with no matrix, so that a
// vector editor shows it as an ordinary shape. Only numbers and colors are written, never a
// sketch's own text, so nothing needs escaping.
import ./expand { Mark }
import ./geometry { Frame, Point }
import ./sketch { Canvas }

// Passes the document to `add` a line at a time.
pub fn write<E>(canvas: Canvas, marks: [Mark], add: fn([u8]) fails E) {
  (width, height) = (canvas.width, canvas.height)
  add("""
    <svg xmlns="http://www.w3.org/2000/svg" width="{width}" height="{height}" viewBox="0 0 {width} {height}" stroke-linecap="round" stroke-linejoin="round">

    """)

  if canvas.background is some(color) {
    add("<rect width=\"{width}\" height=\"{height}\" fill=\"{color}\"/>\n")
  }

  // A sketch's origin is the middle of the canvas, and its y axis points up. SVG's points down.
  view = Frame {}.moved(F64(width) / 2.0, F64(height) / 2.0).stretched(1.0, -1.0)
  for mark in marks { add(element(mark, view)) }
  add("</svg>\n")
}

fn element(mark: Mark, view: Frame) -> Text {
  frame = mark.placement.frame
  outline = match mark.shape.form {
    :circle => circle(frame, view)
    :polygon(points) => "polygon points=\"{point_list(points, frame, view)}\""
    :line(points) => "polyline points=\"{point_list(points, frame, view)}\""
  }

  opacity = mark.placement.opacity
  fade = if opacity < 1.0 { " opacity=\"{number(opacity)}\"" } else { "" }
  "<{outline} {paint(mark)}{fade}/>\n"
}

fn circle(frame: Frame, view: Frame) -> Text {
  center = view.place(frame.origin)
  ellipse = frame.ellipse()
  (x, y) = (number(center.x), number(center.y))
  (long, short) = (number(ellipse.long / 2.0), number(ellipse.short / 2.0))
  if long == short { return "circle cx=\"{x}\" cy=\"{y}\" r=\"{long}\"" }
  turn = "rotate({number(-ellipse.degrees)} {x} {y})"
  "ellipse cx=\"{x}\" cy=\"{y}\" rx=\"{long}\" ry=\"{short}\" transform=\"{turn}\""
}

fn point_list(points: [Point], frame: Frame, view: Frame) -> Text {
  points
    .map(point => {
      placed = view.place(frame.place(point))
      "{number(placed.x)},{number(placed.y)}"
    })
    .join(" ")
}

fn paint(mark: Mark) -> Text {
  color = mark.placement.ink.color()
  width = mark.shape.pen_in(mark.placement.frame) else return "fill=\"{color}\""
  "fill=\"none\" stroke=\"{color}\" stroke-width=\"{number(width)}\""
}

// Rounds to a thousandth.
fn number(value: F64) -> Text { value.round_to(3).without_exponent() }
