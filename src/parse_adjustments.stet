// Reads adjustments.
part of parse

fn Parser.adjustment(edit self) -> Adjustment {
  if @tokens.eat("move") {
    return :move(@tokens.number("how far across"), @tokens.number("how far up"))
  }

  if @tokens.eat("turn") { return :turn(@tokens.number("an angle in degrees")) }
  if @tokens.eat("scale") { return :scale(@tokens.number("a factor")) }
  if @tokens.eat("stretch") {
    return :stretch(
      @tokens.number("a factor for the width"),
      @tokens.number("a factor for the height"),
    )
  }

  if @tokens.eat("mirror") { return :mirror }
  if @tokens.eat("flip") { return :flip }
  if @tokens.eat("color") { return :color(Ink(@color())) }
  if @tokens.eat("blend") { return :blend(Ink(@color()), @share()) }
  if @tokens.eat("opacity") { return :opacity(@share()) }
  fail @tokens.expected("an adjustment, such as move, turn or scale")
}

fn Parser.color(edit self) -> Color {
  color =
    colors.parse(@tokens.peek()) else fail @tokens.expected("a color, such as teal or #d94f30")
  if color.alpha() != 255 {
    fail @tokens.mistake("a color has to be solid; use opacity to see through it")
  }

  _ = @tokens.next()
  color
}

fn Parser.share(edit self) -> F64 {
  start = @tokens.offset()
  share = @tokens.number("a number from 0 to 1")
  if not 0.0 <= share <= 1.0 { fail @tokens.mistake_at(start, "this has to be from 0 to 1") }
  share
}
