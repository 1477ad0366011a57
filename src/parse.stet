// Reads the notation that README.md describes.
import colors { Color }
import ./geometry { Point }
import ./ink { Ink }
import ./sketch {
  Adjustment, Branch, Canvas, Content, Form, Motif, MotifId, Pixels, Repeat, Shape, Sketch, page,
}
import ./tokens { Tokens }

const reserved_words: List<Text> = """
  canvas background motif page repeat
  circle square triangle polygon line pen
  move turn scale stretch mirror flip color blend opacity
  """.words()
  .map(word => "{word}")

// A motif can be used before it's defined, so it gets its id where it's first mentioned.
data Mention { id: MotifId, offset: Size }

type Parser {
  tokens: Tokens,
  settings_seen: Set<Text> = Set(),
  mentions: Map<Text, Mention> = Map.of_pairs([("page", Mention { id: page, offset: 0 })]),
  definitions: Map<Text, List<Branch>> = Map(),
}

// Fails with a Mistake.
pub fn parse(text: Str) -> Sketch {
  var parser = Parser { tokens: Tokens(text) }
  parser.sketch() catch TooDeep(_) {
    fail parser.tokens.mistake("braces can't nest more than 100 deep")
  }
}

fn Parser.sketch(edit self) -> Sketch {
  var canvas = Canvas {}, branches = List<Branch>()
  @tokens.skip_line_ends()
  while @tokens.peek() != "" {
    if @eat_setting("canvas") {
      canvas.width = @pixels()
      canvas.height = @pixels()
    } else if @eat_setting("background") {
      canvas.background = if @tokens.eat("none") { none } else { @color() }
    } else if @tokens.eat("motif") {
      @definition()
    } else {
      branches.push(@branch())
    }

    @end_line()
  }

  @definitions["page"] = branches
  Sketch { canvas, motifs: @motifs() }
}

fn Parser.motifs(self) -> List<Motif> {
  @mentions.map((name, mention) => {
    branches = @definitions.get(name)
      else fail @tokens.mistake_at(mention.offset, "there's no shape or motif named `{name}`")
    Motif { name, branches }
  })
}

fn Parser.definition(edit self) {
  name = @tokens.peek()
  if @definitions.has(name) {
    fail @tokens.mistake("there's already a motif named `{name}`")
  }

  if reserved_words.has(name) {
    fail @tokens.mistake("`{name}` is a word of the notation, so it can't name a motif")
  }

  _ = @mention("a name for the motif")
  branches = @block()
  @definitions[name] = branches
}

fn Parser.mention(edit self, what: Str) -> MotifId {
  if not @tokens.is_at_name() or reserved_words.has(@tokens.peek()) { fail @tokens.expected(what) }
  first = Mention { id: @mentions.size, offset: @tokens.offset() }
  name = @tokens.next()
  @mentions.get_or_insert(name, first).id
}

fn Parser.block(edit self) -> List<Branch> {
  max_depth 100  // Everything that walks a sketch recurses as deep as its braces do.

  start = @tokens.offset()
  @tokens.demand(`{`)
  @tokens.skip_line_ends()
  var branches = List<Branch>()
  while not @tokens.eat("}") {
    if @tokens.peek() is "" | "motif" { fail @tokens.mistake_at(start, "this `\{` isn't closed") }
    branches.push(@branch())
    @end_line()
  }

  branches
}

fn Parser.end_line(edit self) {
  if not @tokens.is_at_line_end() { fail @tokens.expected("the end of the line") }
  @tokens.skip_line_ends()
}

fn Parser.eat_setting(edit self, name: Str) -> Bool {
  if @tokens.peek() != name { return false }
  if @settings_seen.has(name) { fail @tokens.mistake("the {name} is already set") }
  @settings_seen.add(name)
  @tokens.eat(name)
}

fn Parser.pixels(edit self) -> Pixels { @tokens.whole_number("a size in pixels", at_least: 1) }

fn Parser.branch(edit self) -> Branch {
  var content = @content(), adjustments = List<Adjustment>()
  while not @tokens.is_at_line_end() {
    if @tokens.peek() == "pen" { @pen(edit content) } else { adjustments.push(@adjustment()) }
  }

  Branch { content, adjustments }
}

fn Parser.content(edit self) -> Content {
  if @form() is some(form) { return :shape(Frozen.of(Shape(form))) }
  if @tokens.peek() == `{` { return :group(@block()) }
  if @tokens.eat("repeat") { return :repeat(@repeat()) }
  :motif(@mention("a shape or a motif"))
}

fn Parser.repeat(edit self) -> Repeat {
  count = @tokens.whole_number("how many copies to draw", at_least: 0)
  var step = List<Adjustment>()
  while @tokens.peek() != `{` and not @tokens.is_at_line_end() { step.push(@adjustment()) }
  Repeat { count, step, branches: @block() }
}

const square: List<Point> = [
  Point { x: -0.5, y: -0.5 },
  Point { x: 0.5, y: -0.5 },
  Point { x: 0.5, y: 0.5 },
  Point { x: -0.5, y: 0.5 },
]

// It's centered on its centroid, so that a third of a turn leaves it as it was.
const triangle: List<Point> = [
  Point { x: -0.5, y: -0.5 / 3.0.sqrt() },
  Point { x: 0.5, y: -0.5 / 3.0.sqrt() },
  Point { x: 0.0, y: 1.0 / 3.0.sqrt() },
]

fn Parser.form(edit self) -> Form? {
  if @tokens.eat("circle") { return :circle }
  if @tokens.eat("square") { return :polygon(square) }
  if @tokens.eat("triangle") { return :polygon(triangle) }
  if @tokens.eat("polygon") { return :polygon(@points(3)) }
  if @tokens.eat("line") { return :line(@points(2)) }
  none
}

fn Parser.points(edit self, at_least: Int) -> List<Point> {
  var points = List<Point>()
  while points.size < at_least or @tokens.is_at_number() {
    x = @tokens.number("the x of point {points.size + 1}")
    y = @tokens.number("the y of point {points.size + 1}")
    points.push(Point { x, y })
  }

  points
}

fn Parser.pen(edit self, edit content: Content) {
  :shape(shape) = edit content else fail @tokens.mistake("only a shape can have a pen")
  _ = @tokens.next()
  start = @tokens.offset()
  width = @tokens.number("the pen's width")
  if width <= 0.0 {
    fail @tokens.mistake_at(start, "a pen's width has to be more than 0")
  }

  shape.edit_value(value => value.pen = width)
}

fn Parser.adjustment(edit self) -> Adjustment {
  if @tokens.eat("move") {
    return :move(@tokens.number("how far across"), @tokens.number("how far up"))
  }

  if @tokens.eat("turn") { return :turn(@tokens.number("an angle in degrees")) }
  if @tokens.eat("scale") { return :scale(@tokens.number("a factor")) }
  if @tokens.eat("stretch") {
    return :stretch(
      @tokens.number("a factor for the width"),
      @tokens.number("a factor for the height"),
    )
  }

  if @tokens.eat("mirror") { return :mirror }
  if @tokens.eat("flip") { return :flip }
  if @tokens.eat("color") { return :color(Ink(@color())) }
  if @tokens.eat("blend") { return :blend(Ink(@color()), @share()) }
  if @tokens.eat("opacity") { return :opacity(@share()) }
  fail @tokens.expected("an adjustment, such as move, turn or scale")
}

fn Parser.color(edit self) -> Color {
  color =
    colors.parse(@tokens.peek()) else fail @tokens.expected("a color, such as teal or #d94f30")
  if color.alpha() != 255 {
    fail @tokens.mistake("a color has to be solid; use opacity to see through it")
  }

  _ = @tokens.next()
  color
}

fn Parser.share(edit self) -> F64 {
  start = @tokens.offset()
  share = @tokens.number("a number from 0 to 1")
  if not 0.0 <= share <= 1.0 { fail @tokens.mistake_at(start, "this has to be from 0 to 1") }
  share
}
