// The outline of what each motif contributed to a drawing.
import unicode
import ./expand { Drawing, Instance, Tally }
import ./layers { Span }
import ./limits { Limits }
import ./sketch { Branch, Motif, MotifId, Sketch, page }
import ./warnings

// What all the copies of one motif add up to.
data Contribution { own_shapes: Int = 0, deepest: Size = 0, copies: List<Span> = [] }

pub fn outline(sketch: Sketch, seed: Int, limits: Limits, drawing: Drawing) -> Text {
  canvas = "{sketch.canvas.width} by {sketch.canvas.height}"
  var text = "Seed {seed}: {shapes(drawing.marks.size)} on a canvas of {canvas}\n"
  for id, contribution in contributions(sketch, drawing) {
    text.add("\n{sketch.title(id)}: {summary(id, contribution)}\n")
    for reached in drawing.reached {
      if reached.motif == id { text.add("  ! {warnings.what_happened(reached, limits)}\n") }
    }

    if not contribution.copies.is_empty() {
      text.add(unicode.format_table(motif_rows(sketch.motifs[id], drawing.tallies), []))
    }
  }

  text
}

fn contributions(sketch: Sketch, drawing: Drawing) -> List<Contribution> {
  var all = List.filled(sketch.motifs.size, Contribution {})
  for mark in drawing.marks { all[mark.motif].own_shapes += 1 }
  for (instance, span) in drawing.copies {
    edit contribution = all[instance.motif]
    contribution.deepest = max(contribution.deepest, instance.depth)
    contribution.copies.push(span)
  }

  all
}

fn summary(id: MotifId, contribution: Contribution) -> Text {
  count = contribution.copies.size
  if count == 0 { return "not drawn" }
  own = "{shapes(contribution.own_shapes)} of its own"
  all = "{layers_covered(contribution.copies).with_commas()} in all"
  if id == page { return "{own}, {all}" }
  copies = "{count.with_commas()} {if count == 1 { "copy" } else { "copies" }}"
  "{copies} down to depth {contribution.deepest.with_commas()}, {own}, {all}"
}

// A shape inside several copies of the same motif is counted once.
fn layers_covered(spans: [Span]) -> Int {
  var count = 0, top = 0
  for span in spans.sorted_by(each => each.start) {
    if span.end > top {
      count += span.end - max(span.start, top)
      top = span.end
    }
  }

  count
}

fn shapes(count: Int) -> Text {
  "{count.with_commas()} {if count == 1 { "shape" } else { "shapes" }}"
}

fn motif_rows(motif: Motif, tallies: [Tally]) -> List<List<Text>> {
  var rows = motif.branches.flat_map(branch => branch_rows(branch, "  ", tallies))
  if motif.ending is some(ending) { rows.push(["  ending", outcomes(tallies[ending.id])]) }
  for branch in motif.ending_branches() { rows.append(branch_rows(branch, "    ", tallies)) }
  rows
}

// A row for the branch, and then one for each branch in its braces.
fn branch_rows(branch: Branch, indent: Str, tallies: [Tally]) -> List<List<Text>> {
  label = if branch.name is some(name) { "{name}: {branch.word}" } else { branch.word }
  var rows: List<List<Text>> = [["{indent}{label}", outcomes(tallies[branch.id])]]
  for inner in branch.content.branches() { rows.append(branch_rows(inner, "{indent}  ", tallies)) }
  rows
}

fn outcomes(tally: Tally) -> Text {
  if tally == Tally {} { return "not reached" }
  counts = [
    (tally.drawn, "drawn"),
    (tally.ended, "ended"),
    (tally.shrank_away, "drawn until too small"),
    (tally.too_small, "too small"),
    (tally.shapeless, "with no shapes"),
    (tally.cut_short, "cut short by a limit"),
    (tally.cut_off, "cut off by a limit"),
  ]

  counts
    .filter(((count, _)) => count > 0)
    .map(((count, what)) => "{count.with_commas()} {what}")
    .join(", ")
}
