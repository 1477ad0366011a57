// Editing one named branch never changes the random choices in another. These tests edit a branch
// of a generated sketch that's full of chance, and compare all that's drawn outside that branch.
import random { Rng }
import ./expand { Mark, expand }
import ./limits { Limits }
import ./parse { parse }
import ./samples { Part, Sample, any_sample, one_of }

// Writes random branches, whose names start with `prefix`.
type Writer { rng: Rng, names: Int = 0, prefix: Text }

fn Writer.adjustments(edit self) -> Text {
  options = [
    "move -9..9 -9..9", "turn 0..360", "scale 0.5..1", "stretch 0.5..1 1", "blend red 0..1",
    "mirror",
  ]
  "{one_of(edit @rng, options)} {one_of(edit @rng, options)}"
}

fn Writer.content(edit self, nesting: Int) -> Text {
  match @rng.below(if nesting > 0 { 6 } else { 2 }) {
    0 => one_of(edit @rng, ["circle", "square", "line 0 0 1 1"])
    1 => one_of(edit @rng, ["a", "b", "circle"])
    2 => @block("", nesting - 1)
    3 => "repeat 1..2 {one_of(edit @rng, ["", "", "alike"])} {@adjustments()} {@block("", nesting - 1)}"
    else => "choose {@block(one_of(edit @rng, ["", "2", "0.5"]), nesting - 1)}"
  }
}

fn Writer.branch(edit self, nesting: Int) -> Text {
  @names += 1
  name = if @rng.chance(0.5) { "{@prefix}{@names}: " } else { "" }
  "{name}{@content(nesting)} {@adjustments()}"
}

// A line with only `@` marks a place where the branch to edit could go.
fn Writer.block(edit self, weight: Str, nesting: Int) -> Text {
  lines = List.filled_by(@rng.between(1, 2), _ => "@\n{weight} {@branch(nesting)}\n")
  "\{\n{lines.join("")}@\n}"
}

// A sketch, cut in two where the branch to edit goes.
fn sketch_with_gap(seed: u64) -> (Text, Text) {
  var writer = Writer { rng: random.new(seed), prefix: "n" }
  text = """
    {writer.block("", 2)} scale 20
    a scale 20
    motif a {writer.block("", 2)}
    motif b {writer.block("", 2)}
    """
  pieces = text.split('@').map(piece => "{piece}")
  gap = writer.rng.between(1, pieces.size - 1)
  (pieces[..gap].join(""), pieces[gap..].join(""))
}

// Nothing else sets an opacity, so that tells which marks come from the edited branch.
fn edited_branch(seed: u64) -> Text {
  var writer = Writer { rng: random.new(seed), prefix: "e" }
  "edited: {writer.content(2)} {writer.adjustments()} opacity 0.5".replace("@", "")
}

fn marks_outside_edit(text: Str, seed: Int) -> List<Mark> {
  drawing = expand(parse(text), seed, Limits(depth: 3))
  expect drawing.reached.all(each => each.limit == :depth)
  drawing.marks.filter(mark => mark.placement.opacity == 1.0)
}

fn is_same(a: [Mark], b: [Mark]) -> Bool {
  a.map(mark => (mark.placement, mark.shape)) == b.map(mark => (mark.placement, mark.shape))
}

test "rewriting a named branch changes nothing outside it" (
  layout: u64,
  first: u64,
  second: u64,
  seed: Int,
) {
  (head, tail) = sketch_with_gap(layout)
  before = marks_outside_edit("{head}{edited_branch(first)}{tail}", seed)
  after = marks_outside_edit("{head}{edited_branch(second)}{tail}", seed)
  expect is_same(before, after)
}

// The edit can change how much else there's room for, but whatever is drawn has to be the same.
test "at the shape limit or out of steps, an edit changes no choice outside it" (
  layout: u64,
  first: u64,
  second: u64,
  seed: Int,
  pick: u16,
) {
  (head, tail) = sketch_with_gap(layout)
  before = marks_outside_edit("{head}{edited_branch(first)}{tail}", seed)
  after = parse("{head}{edited_branch(second)}{tail}")
  count = expand(after, seed, Limits(depth: 3)).marks.size
  if count < 2 { return }

  few = 1 + Int(pick) % (count - 1)
  limits = each(
    Limits(shapes: few, depth: 3),
    Limits { ..Limits(shapes: few, depth: 3), turn: 2 },
    Limits { shapes: count, depth: 3, steps: few },
  )

  drawing = expand(after, seed, limits)
  expect drawing.reached.any(each => each.limit is :shapes | :steps)
  check_among(drawing.marks.filter(mark => mark.placement.opacity == 1.0), before)
}

// Each of the marks has to be among `all`, in the same order.
fn check_among(marks: [Mark], all: [Mark]) {
  var next = 0
  for mark in marks {
    skipped = all[next..].find_where(other => is_same([other], [mark]))
    expect skipped is not none
    next += (skipped else 0) + 1
  }
}

fn without_ends(parts: [Part]) -> List<Part> {
  parts.map(part => Part { ..part, inner: without_ends(part.inner), count: none, until: none })
}

fn marks_of(sample: Sample, seed: Int) -> List<Mark> {
  expand(parse(sample.text()), seed, Limits(depth: 4, min_size: 0.01)).marks
}

test "counts and untils only take shapes away, and endings only add them" (layout: u64, seed: Int) {
  sample = any_sample(layout, has_ends: true)
  with_no_endings = marks_of(Sample { motifs: sample.motifs }, seed)
  check_among(with_no_endings, marks_of(sample, seed))

  endless = sample.motifs.map(parts => without_ends(parts))
  plain = marks_of(Sample { motifs: endless }, seed)
  check_among(with_no_endings, plain)
  expect is_same(marks_of(Sample { ..sample, motifs: endless }, seed), plain)
}

test "a tree keeps its branches when it's given another generation" (seed: Int) {
  tree = `motif tree { line 0 0 0 1; repeat 1..3 { tree move 0 1 turn -40..40 scale 0.6..0.8 } }`
  count = each(1..5)
  younger = expand(parse("tree generations {count} scale 99; {tree}"), seed, Limits()).marks
  older = expand(parse("tree scale 99 generations {count + 1}; {tree}"), seed, Limits()).marks
  expect is_same(younger, older.filter(mark => mark.depth <= count)) and older.size > younger.size
}

test "adding or removing a named branch changes nothing outside it" (
  layout: u64,
  added: u64,
  seed: Int,
) {
  (head, tail) = sketch_with_gap(layout)

  // If the gap is in a choice, a new alternative has to take some copies from the others. So there
  // it's added switched off.
  weight = if is_in_choice(head) { "0 " } else { "" }
  without = marks_outside_edit("{head}{tail}", seed)
  expect is_same(without, marks_outside_edit("{head}{weight}{edited_branch(added)}{tail}", seed))
}

fn is_in_choice(head: Str) -> Bool {
  var open = List<Bool>()
  for at, byte in head.bytes {
    if byte == '{' { open.push(head.bytes[..at].ends_with("choose ")) }
    if byte == '}' { _ = open.pop() }
  }

  open.last() == true
}
