// Reads where a motif ends, and its ending. These words aren't reserved, since older sketches may
// have motifs of the same names.
part of parse

const most_generations = 1000

fn Parser.is_at_count_or_until(self) -> Bool { @tokens.peek() is "generations" | "until" }

fn Parser.count_or_until(edit self, content: Content, edit ends: Ends) {
  if content is not :motif(_) { fail @misplaced_count_or_until() }
  word = @tokens.peek()
  is_repeated = if word == "until" { ends.until is not none } else { ends.count is not none }
  if is_repeated { fail @tokens.mistake("this branch already has `{word}`") }
  _ = @tokens.next()
  if word == "until" { ends.until = @until() } else { ends.count = @generations() }
}

fn Parser.misplaced_count_or_until(self) -> Mistake {
  @tokens.mistake("only a branch that draws a motif can have `{@tokens.peek()}`")
}

fn Parser.generations(edit self) -> Count {
  start = @tokens.offset()
  (low, high) = @tokens.whole_range("how many generations to draw")
  if high > most_generations {
    fail @tokens.mistake_at(
      start,
      "a count can't be over {most_generations.with_commas()} generations",
    )
  }

  Count { low, high }
}

fn Parser.until(edit self) -> F64 {
  start = @tokens.offset()
  pixels = @tokens.number("a size in pixels")
  if pixels <= 0.0 {
    fail @tokens.mistake_at(start, "this size has to be more than 0")
  }

  pixels
}

const ending_tag = Tag("#ending")

fn Parser.ending(edit self, motif: MotifId) -> Ending? {
  start = @tokens.offset()
  if not @tokens.eat("ending") { return none }
  @ending_offsets[motif] = start
  id = @branch_count
  @branch_count += 1
  @scope = Scope {}
  content = Content.group(@block())
  Branch { id, name: "ending", word: "group", tag: ending_tag, content, adjustments: [] }
}

// A motif contains what's in its ending, so whatever leads back from there is of its family.
fn Parser.check_endings(self, motifs: [Motif], families: [Int]) {
  for id, offset in @ending_offsets {
    if mentioned(motifs[id].ending_branches())
        .any(((other, _)) => families[other] == families[id]) {
      fail @tokens.mistake_at(
        offset,
        "this ending leads back to its own motif, `{motifs[id].name}`",
      )
    }
  }
}
