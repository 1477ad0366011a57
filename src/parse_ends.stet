// Reads where a motif ends.
part of parse

const most_generations = 1000

// These words aren't reserved, since older sketches may have motifs of the same names.
fn Parser.is_at_end(self) -> Bool { @tokens.peek() == "generations" }

fn Parser.end(edit self, content: Content, edit ends: Ends) {
  if content is not :motif(_) { fail @misplaced_end() }
  word = @tokens.peek()
  if ends.count is not none { fail @tokens.mistake("this branch already has `{word}`") }
  _ = @tokens.next()
  ends.count = @generations()
}

fn Parser.misplaced_end(self) -> Mistake {
  @tokens.mistake("only a branch that draws a motif can have `{@tokens.peek()}`")
}

fn Parser.generations(edit self) -> Count {
  start = @tokens.offset()
  (low, high) = @tokens.whole_range("how many generations to draw")
  if high > most_generations {
    fail @tokens.mistake_at(
      start,
      "a count can't be over {most_generations.with_commas()} generations",
    )
  }

  Count { low, high }
}
