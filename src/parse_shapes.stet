// Reads shapes.
part of parse

const square: List<Point> = [
  Point { x: -0.5, y: -0.5 },
  Point { x: 0.5, y: -0.5 },
  Point { x: 0.5, y: 0.5 },
  Point { x: -0.5, y: 0.5 },
]

// It's centered on its centroid, so that a third of a turn leaves it as it was.
const triangle: List<Point> = [
  Point { x: -0.5, y: -0.5 / 3.0.sqrt() },
  Point { x: 0.5, y: -0.5 / 3.0.sqrt() },
  Point { x: 0.0, y: 1.0 / 3.0.sqrt() },
]

fn Parser.form(edit self) -> Form? {
  if @tokens.eat("circle") { return :circle }
  if @tokens.eat("square") { return :polygon(square) }
  if @tokens.eat("triangle") { return :polygon(triangle) }
  if @tokens.eat("polygon") { return :polygon(@points(3)) }
  if @tokens.eat("line") { return :line(@points(2)) }
  none
}

fn Parser.points(edit self, at_least: Int) -> List<Point> {
  var points = List<Point>()
  while points.size < at_least or @tokens.is_at_number() {
    x = @tokens.number("the x of point {points.size + 1}")
    y = @tokens.number("the y of point {points.size + 1}")
    points.push(Point { x, y })
  }

  points
}

fn Parser.pen(edit self, edit content: Content) {
  :shape(shape) = edit content else fail @tokens.mistake("only a shape can have a pen")
  _ = @tokens.next()
  start = @tokens.offset()
  width = @tokens.number("the pen's width")
  if width <= 0.0 {
    fail @tokens.mistake_at(start, "a pen's width has to be more than 0")
  }

  shape.edit_value(value => value.pen = width)
}
