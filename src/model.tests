// Compares the program with a slow, obvious model, on generated sketches that have no chance in
// them. The model recurses in source order, skips no motif for being small, and uses none of the
// program's code. Its turns are quarter turns and its scales are powers of 2, so it's exact.
import random { Rng }
import ./expand { Drawing, expand }
import ./limits { Limits }
import ./outline { outline }
import ./parse { parse }

type Tweak = move(Int, Int) | quarter_turn | halve | double | mirror
type Thing = dot | call(Int) | repeat(Int, Tweak, List<Part>)
data Part { thing: Thing, tweaks: List<Tweak> }

// Motif 0 is the page, and the others are named m1, m2 and m3.
data Sample { motifs: List<List<Part>> }

fn any_tweak(edit rng: Rng) -> Tweak {
  match rng.below(5) {
    0 | 1 => :move(rng.between(-9, 9), rng.between(-9, 9))
    2 => :quarter_turn
    3 => :halve
    else => :mirror
  }
}

// Only a dot or a call of a later motif is enlarged, and a call that could lead back makes up for
// that. A motif that grows as it recurs has a rule of its own, which NOTES.md gives.
fn any_parts(edit rng: Rng, motif: Int, nesting: Int) -> List<Part> {
  var parts = List<Part>()
  for _ in 0..rng.between(1, 3) {
    thing: Thing = match rng.below(if nesting > 0 { 5 } else { 4 }) {
      0 | 1 => :dot
      2 | 3 => :call(rng.between(1, 3))
      else => :repeat(rng.below(3), any_tweak(edit rng), any_parts(edit rng, motif, nesting - 1))
    }

    var tweaks: List<Tweak> = [any_tweak(edit rng), any_tweak(edit rng)]
    match thing {
      :call(other) if other < motif => tweaks.extend([Tweak.halve, Tweak.halve])
      :call(other) if other > motif => tweaks.push(:double)
      :dot => tweaks.append(List.filled(rng.below(3), Tweak.double))
      else => {}
    }

    parts.push(Part { thing, tweaks })
  }

  parts
}

fn any_sample(seed: u64) -> Sample {
  var rng = random.new(seed)
  Sample { motifs: List.filled_by(4, motif => any_parts(edit rng, motif, 2)) }
}

fn Tweak.written(self) -> Text {
  match self {
    :move(x, y) => "move {x} {y}"
    :quarter_turn => "turn 90"
    :halve => "scale 1/2"
    :double => "scale 2"
    :mirror => "mirror"
  }
}

fn written(parts: [Part]) -> Text {
  lines = parts.map(part => {
    thing = match part.thing {
      :dot => "circle"
      :call(motif) => "m{motif}"
      :repeat(count, step, inner) => "repeat {count} {step.written()} \{\n{written(inner)}\n}"
    }

    "{thing} {part.tweaks.map(tweak => tweak.written()).join(" ")}"
  })

  lines.join("\n")
}

fn Sample.written(self) -> Text {
  var text = written(@motifs[0])
  for motif in 1..4 {
    text.add("\nmotif m{motif} \{\n{written(@motifs[motif])}\n}")
  }

  text
}

// A dot, with every tweak from the page down to it, and the motifs that it's inside.
data Path { tweaks: List<Tweak> = [], motifs: List<Int> = [] }

fn Sample.paths(self, parts: [Part], above: Path, depth_limit: Int) -> List<Path> {
  var found = List<Path>()
  for part in parts {
    var path = Path { ..above, tweaks: above.tweaks + part.tweaks }
    match part.thing {
      :dot => found.push(path)
      :call(motif) => if path.motifs.size < depth_limit {
        path.motifs.push(motif)
        found.append(@paths(@motifs[motif], path, depth_limit))
      }
      :repeat(count, step, inner) => for _ in 0..count {
        found.append(@paths(inner, path, depth_limit))
        path.tweaks.push(step)
      }
    }
  }

  found
}

data Dot { x: F64, y: F64, size: F64, depth: Int }

// Carries the dot outward, through the innermost tweak first.
fn Path.dot(self) -> Dot {
  var dot = Dot { x: 0.0, y: 0.0, size: 1.0, depth: @motifs.size }
  for tweak in reverse @tweaks {
    dot = match tweak {
      :move(x, y) => Dot { ..dot, x: dot.x + F64(x), y: dot.y + F64(y) }
      :quarter_turn => Dot { ..dot, x: -dot.y, y: dot.x }
      :halve => Dot { ..dot, x: dot.x / 2.0, y: dot.y / 2.0, size: dot.size / 2.0 }
      :double => Dot { ..dot, x: dot.x * 2.0, y: dot.y * 2.0, size: dot.size * 2.0 }
      :mirror => Dot { ..dot, x: -dot.x }
    }
  }

  dot
}

fn Sample.visible(self, depth_limit: Int) -> List<Path> {
  @paths(@motifs[0], Path {}, depth_limit).filter(path => path.dot().size >= 0.5)
}

// Rounds off the error in the program's sines.
fn exact(value: F64) -> F64 { (value * 1048576.0).round() / 1048576.0 }

fn dots(drawing: Drawing) -> List<Dot> {
  drawing.marks.map(mark => {
    frame = mark.placement.frame
    size = exact(frame.across.x.hypot(frame.across.y))
    Dot { x: exact(frame.origin.x), y: exact(frame.origin.y), size, depth: mark.depth }
  })
}

type Depth = Int where 0 <= it <= 4

test "every visible shape within the depth limit is drawn, in source order" (
  seed: u64,
  depth: Depth,
) {
  sample = any_sample(seed)
  drawing = expand(parse(sample.written()), 1, Limits(depth: depth))
  expected = sample.visible(depth)
  expect dots(drawing) == expected.map(path => path.dot())

  // Whatever the limit hides is owned up to, under the name of the motif that was too deep.
  names = drawing.reached.map(each => (each.limit, parse(sample.written()).motifs[each.motif].name))
  for path in sample.visible(depth + 1) {
    if path.motifs.size > depth { expect names.has((:depth, "m{path.motifs[depth]}")) }
  }
}

test "the shape limit leaves shapes out, keeps the rest in order, and says so" (
  seed: u64,
  most: u8,
) {
  sample = any_sample(seed)
  limit = Int(most) + 1
  drawing = expand(parse(sample.written()), 1, Limits(shapes: limit, depth: 3))
  all = sample.visible(3).map(path => path.dot())
  expect drawing.marks.size == min(limit, all.size)
  expect drawing.reached.any(each => each.limit == :shapes) == (all.size > limit)

  var next = 0
  for dot in dots(drawing) {
    skipped = all[next..].find(dot)
    expect skipped is not none
    next += (skipped else 0) + 1
  }
}

test "the outline counts each motif's shapes as the model does" (seed: u64) {
  sample = any_sample(seed)
  sketch = parse(sample.written())
  limits = Limits(depth: 3)
  lines = outline(sketch, 1, limits, expand(sketch, 1, limits)).lines().map(line => "{line}")
  paths = sample.visible(3)
  for motif in 1..4 {
    own = paths.count(path => path.motifs.last() == motif)
    all = paths.count(path => path.motifs.has(motif))
    ending = ", {own.with_commas()} shape{if own == 1 { "" } else { "s" }} of its own, {all.with_commas()} in all"
    expect lines.first_where(line => line.starts_with("motif m{motif}:")) is some(line)
      and (line.ends_with(ending) or (all == 0 and line.ends_with("not drawn")))
  }
}
