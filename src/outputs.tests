// Draws a sketch, and reads back what a student would get.
import ./expand { expand }
import ./limits { Limits }
import ./model { Element, Seen }
import ./model_outline { Row, Section }
import ./outline { outline }
import ./parse { parse }
import ./svg
import ./warnings { warnings }

pub data Output {
  elements: List<Element>,
  headline: Text,
  sections: Map<Text, Section>,  // by title, such as "motif m1"
  warnings: List<Text>,
}

pub fn output(text: Str, seed: Int, limits: Limits) -> Output {
  sketch = parse(text)
  drawing = expand(sketch, seed, limits)
  var document = List<u8>()
  svg.write(sketch.canvas, drawing.marks, line => document.extend(line))
  paragraphs = outline(sketch, seed, limits, drawing).split_text("\n\n").map(each => "{each}")
  Output {
    elements: elements(document.utf8_lossy()),
    headline: paragraphs[0],
    sections: Map.of(paragraphs[1..], each => ("{each.cut(':').0}", section(each))),
    warnings: warnings(sketch, limits, drawing),
  }
}

fn section(text: Str) -> Section {
  lines = text.lines()
  Section {
    summary: lines[0].cut_text(": ").1 else "",
    limits: Set.of(lines.filter_map(line => line.strip_prefix("  ! ").map(rest => "{rest}"))),
    rows: lines[1..].filter(line => not line.starts_with("  ! ")).map(line => row(line)),
  }
}

fn row(line: Str) -> Row {
  (label, rest) = line.trim().cut_text("  ")
  indent = line.size - line.trim_start().size
  outcomes = (rest else "").trim()
  var counts = Map<Text, Int>()
  if outcomes != "not reached" {
    for outcome in outcomes.split_text(", ") {
      (number, what) = outcome.cut(' ')
      counts[what else ""] = number.replace(",", "").to_int() else panic("{line} has no count")
    }
  }

  Row { label, level: indent / 2, counts }
}

// The shapes of a drawing that has no background.
pub fn elements(document: Str) -> List<Element> {
  lines = document.lines()
  expect lines[0].starts_with("<svg ") and lines[lines.size - 1] == "</svg>"
  lines[1..lines.size - 1].map(line => element(line))
}

fn attribute(line: Str, name: Str) -> Text? { (try line.cut_text(" {name}=\"").1).cut('"').0 }

fn numbers(line: Str, name: Str) -> List<F64> {
  (attribute(line, name) else "").split_in(ascii_set(" ,()")).filter_map(word => word.to_float())
}

fn element(line: Str) -> Element {
  expect line.starts_with("<") and line.ends_with("/>")
  tag = line[1..].cut(' ').0
  is_round = tag is "circle" | "ellipse"
  Element {
    kind: if is_round { "ellipse" } else { tag },
    numbers: if is_round { center_and_matrix(line) } else { numbers(line, "points") },
    fill: attribute(line, "fill") else "",
    stroke: attribute(line, "stroke"),
    stroke_width: numbers(line, "stroke-width").first() else 0.0,
    opacity: numbers(line, "opacity").first() else 1.0,
  }
}

fn center_and_matrix(line: Str) -> List<F64> {
  center = numbers(line, "cx") + numbers(line, "cy")
  if numbers(line, "r") is [r] { return center + [r, 0.0, r] }
  (rx, ry, turn) = (numbers(line, "rx")[0], numbers(line, "ry")[0], numbers(line, "transform"))
  expect turn[1..] == center
  (sin, cos) = (turn[0].to_radians().sin(), turn[0].to_radians().cos())
  center + [rx * cos * cos + ry * sin * sin, (rx - ry) * sin * cos, rx * sin * sin + ry * cos * cos]
}

// Whether they're the same but for rounding to a thousandth. An ellipse's angle is rounded too,
// which moves its edge by up to a hundred thousandth of its radius.
fn is_near(a: Element, b: Element) -> Bool {
  if (a.kind, a.fill, a.stroke, a.numbers.size) != (b.kind, b.fill, b.stroke, b.numbers.size) {
    return false
  }

  (ours, theirs) =
    (a.numbers + [a.stroke_width, a.opacity], b.numbers + [b.stroke_width, b.opacity])
  for at, number in ours {
    is_matrix = a.kind == "ellipse" and 2 <= at <= 4
    margin = if is_matrix { 1e-3 + 1e-5 * (ours[2] + ours[4]) } else { 5.01e-4 }
    if not (number - theirs[at]).abs() <= margin { return false }
  }

  true
}

// Returns the model's shape for each element. They have to be in the model's order.
pub fn identified(elements: [Element], all: [Seen]) -> List<Seen> {
  var next = 0
  elements.map(element => {
    skipped = all[next..].find_where(shape => is_near(shape.element, element))
    expect skipped is not none
    next += (skipped else 0) + 1
    copy all[next - 1]
  })
}
