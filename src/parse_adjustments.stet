// Reads adjustments.
part of parse

// Each number is tagged by its adjustment's word, so adding a `scale` doesn't change a `turn`.
fn Parser.adjustment(edit self, edit tagger: Tagger) -> Adjustment {
  start = @tokens.offset()
  word = @tokens.next()
  match word {
    "move" =>
      :move(@amount("how far across", tagger.next(word)), @amount("how far up", tagger.next(word)))
    "turn" => :turn(@amount("an angle in degrees", tagger.next(word)))
    "scale" => :scale(@amount("a factor", tagger.next(word)))
    "stretch" => :stretch(
      @amount("a factor for the width", tagger.next(word)),
      @amount("a factor for the height", tagger.next(word)),
    )
    "mirror" => :mirror
    "flip" => :flip
    "color" => :color(Ink(@color()))
    "blend" => :blend(Ink(@color()), @share(tagger.next(word)))
    "opacity" => :opacity(@share(tagger.next(word)))
    else => fail @tokens.mistake_at(
      start,
      "expected an adjustment, such as move, turn or scale, but found `{word}`",
    )
  }
}

fn Parser.amount(edit self, what: Str, tag: Tag) -> Amount {
  (low, high) = @tokens.range(what)
  Amount { low, high, tag }
}

fn Parser.color(edit self) -> Color {
  color =
    colors.parse(@tokens.peek()) else fail @tokens.expected("a color, such as teal or #d94f30")
  if color.alpha() != 255 {
    fail @tokens.mistake("a color has to be solid; use opacity to see through it")
  }

  _ = @tokens.next()
  color
}

fn Parser.share(edit self, tag: Tag) -> Amount {
  start = @tokens.offset()
  share = @amount("a number from 0 to 1", tag)
  if share.low < 0.0 or share.high > 1.0 {
    fail @tokens.mistake_at(start, "this has to be from 0 to 1")
  }

  share
}
