// Generates sketches that use the whole notation, as data for the model and as text to parse.
import random { Rng }

pub data Range { low: F64, high: F64 }
pub type Verb = move | turn | scale | stretch | mirror | flip | color | blend | opacity
pub data Tweak { verb: Verb, ranges: List<Range> = [], color: Text = "" }

// Only a polygon or a line has points.
pub data Figure { word: Text, points: List<(F64, F64)> = [], pen: F64? = none }
pub data Run { fewest: Int, most: Int, is_alike: Bool, step: List<Tweak> }
pub type Thing = shape(Figure) | call(Int) | group | repeat(Run) | choose | blank

pub data Part {
  id: Int,
  name: Text?,
  weight: F64?,  // if it's an alternative
  thing: Thing,
  inner: List<Part>,
  tweaks: List<Tweak>,
  count: (Int, Int)? = none,  // the fewest and the most generations
  until: F64? = none,
}

// Whether it's written so that it's never drawn.
pub fn Part.is_switched_off(self) -> Bool {
  @weight == 0.0 or (@thing is :repeat(run) and run.most == 0)
}

// The parts in the order of their rows.
pub fn flattened(parts: [Part]) -> List<Part> {
  parts.flat_map(part => [part] + flattened(part.inner))
}

// Makes the change to every part, at any depth.
pub fn changed(parts: [Part], change: fn(Part) -> Part) -> List<Part> {
  parts.map(part => Part { ..change(part), inner: changed(part.inner, change) })
}

// Motif 0 is the page, and the others are named m1, m2 and m3.
pub data Sample { motifs: List<List<Part>>, endings: Map<Int, List<Part>> = Map() }

pub fn Sample.ending(self, motif: Int) -> [Part] {
  if @endings.get(motif) is some(parts) { parts } else { [] }
}

// Each motif is drawn in units of its own, so its scale doesn't tell how large its shapes are.
const units = [1.0, 0.25, 8.0, 1.0]

// This keeps the model quick.
const most_calls_in_a_motif = 5

type Generator {
  rng: Rng,
  may_grow: Bool,
  has_ends: Bool,
  motif: Int = 0,
  first_callable: Int = 1,
  ids: Int = 0,
  calls_left: Int = 0,
}

// Unless it may grow, no motif is ever inside a smaller copy of itself.
pub fn any_sample(seed: u64, may_grow: Bool = false, has_ends: Bool = false) -> Sample {
  var generator = Generator { rng: random.new(seed), may_grow, has_ends }
  if has_ends { return generator.sample_with_endings() }
  Sample { motifs: List.filled_by(units.size, motif => generator.definition(motif)) }
}

// No motif draws one that's before its `first`, so an ending can draw those that can't lead back.
fn Generator.sample_with_endings(edit self) -> Sample {
  firsts = one_of(edit @rng, [[1, 1, 1, 1], [1, 1, 2, 2], [1, 1, 1, 3], [1, 1, 2, 3]])
  var sample = Sample { motifs: [] }
  for motif, first in firsts {
    @first_callable = first
    sample.motifs.push(@definition(motif))
    if motif == 0 or @rng.chance(0.3) { continue }
    @first_callable = firsts.find_where(other => other > motif) else units.size
    @calls_left = 2
    may_call = @first_callable < units.size
    sample.endings[motif] =
      List.filled_by(@rng.below(3), _ => @part(nesting: 1, copies: 1, may_call: may_call))
  }

  sample
}

// The sizes are among those that halves and doubles reach, so some copies are exactly at them.
fn Generator.with_ends(edit self, take part: Part) -> Part {
  if not @has_ends or part.thing is not :call(_) { return part }
  share = if @motif == 0 { 0.6 } else { 0.25 }
  if @rng.chance(share) {
    part.count = one_of(edit @rng, [(0, 0), (1, 1), (2, 2), (3, 3), (0, 2), (1, 3)])
  }

  if @rng.chance(share / 2.0) {
    part.until = one_of(edit @rng, [0.03125, 0.125, 0.5, 1.0, 2.0])
  }

  part
}

// A sample with a few more motif copies, on ways that may or may not surely grow, and with copies
// on its page that start too small to see. Unless loops `are_shared`, each new way is in one motif.
pub fn any_looped_sample(seed: u64, are_shared: Bool, has_ends: Bool = false) -> Sample {
  // A new way to another motif could make an ending lead back.
  require not (are_shared and has_ends)

  var sample = any_sample(seed, has_ends: has_ends)
  var generator = Generator { rng: random.new(seed +% 1), may_grow: true, has_ends, ids: 1000 }
  for motif in 0..units.size {
    generator.motif = motif
    for _ in 0..generator.rng.between(1, 2) {
      other = if motif == 0 or are_shared { generator.rng.between(1, 3) } else { motif }
      factor = units[motif] / units[other] * if motif == 0 { 0.06 } else { 1.0 }
      sample.motifs[motif].push(generator.way_to(other, factor))
    }
  }

  sample
}

fn Generator.resized(edit self, thing: Thing, inner: List<Part>) -> Part {
  @ids += 1
  factors = [
    fixed(0.0),
    fixed(0.1),
    fixed(1.0 / 3.0),
    fixed(1.0),
    fixed(1.0),
    fixed(-2.0),
    fixed(3.0),
    fixed(10.0),
    range(0.9, 1.2),
    range(1.5, 3.0),
    range(-4.0, -2.0),
    range(-2.0, 3.0),
  ]

  resize = if @rng.chance(0.3) {
    Tweak { verb: :stretch, ranges: [one_of(edit @rng, factors), one_of(edit @rng, factors)] }
  } else {
    Tweak { verb: :scale, ranges: [one_of(edit @rng, factors)] }
  }

  Part { id: @ids, name: none, weight: none, thing, inner, tweaks: [apart(), resize] }
}

// A copy of the motif, by itself or in some kind of braces.
fn Generator.way_to(edit self, motif: Int, factor: F64) -> Part {
  var call = @with_ends(@resized(:call(motif), []))
  call.tweaks.push(Tweak { verb: :scale, ranges: [fixed(factor)] })
  match @rng.below(8) {
    0..=1 => @resized(:group, [call])
    2 => @resized(:choose, [
      Part { ..call, weight: one_of(edit @rng, [0.0, 3.0]) },
      @resized(:blank, []),
    ])
    3 => {
      (most, step) = (@rng.below(3), @resized(:blank, []).tweaks)
      @resized(:repeat(Run { fewest: most, most, is_alike: false, step }), [call])
    }
    else => call
  }
}

fn Generator.definition(edit self, motif: Int) -> List<Part> {
  (@motif, @calls_left) = (motif, most_calls_in_a_motif)
  List.filled_by(@rng.between(2, 4), _ => @part(nesting: 2, copies: 1, may_call: true))
}

pub fn one_of<T: Copy>(edit rng: Rng, options: [T]) -> T { options[rng.below(options.size)] }

fn fixed(value: F64) -> Range { Range { low: value, high: value } }
fn range(low: F64, high: F64) -> Range { Range { low, high } }

// Halves and doubles make many shapes tie, with each other and with the smallest size.
fn Generator.factor(edit self, may_enlarge: Bool) -> Range {
  if may_enlarge {
    return one_of(edit @rng, [fixed(2.0), fixed(2.0), range(0.5, 2.0), range(-3.0, 1.0)])
  }

  one_of(edit @rng, [fixed(0.5), fixed(0.5), fixed(1.0), range(0.3, 0.9), range(-1.0, -0.5)])
}

fn Generator.tweak(edit self, may_enlarge: Bool) -> Tweak {
  verb = if @rng.chance(0.3) { Verb.scale } else { one_of(edit @rng, Verb.all) }
  ranges: List<Range> = match verb {
    :move => [fixed(F64(@rng.between(-9, 9))), range(-2.0, 5.0)]
    :turn => [one_of(edit @rng, [fixed(90.0), fixed(-30.0), range(0.0, 720.0)])]
    :scale => [@factor(may_enlarge)]
    :stretch if @rng.chance(0.4) => [@factor(may_enlarge), fixed(one_of(edit @rng, [0.03, 0.0007]))]
    :stretch => [@factor(may_enlarge), @factor(false)]
    :blend | :opacity => [one_of(edit @rng, [fixed(0.5), range(0.2, 1.0)])]
    :mirror | :flip | :color => []
  }

  color = if verb is :color | :blend { one_of(edit @rng, ["teal", "gold", "#d94f30"]) } else { "" }
  Tweak { verb, ranges, color }
}

// A move by chance, so that a shape can be told from the others by its place.
fn apart() -> Tweak {
  Tweak { verb: :move, ranges: [range(1.0, 9.0), range(-9.0, 9.0)] }
}

fn Generator.tweaks(edit self, may_enlarge: Bool) -> List<Tweak> {
  [apart()] + List.filled_by(@rng.below(3), _ => @tweak(may_enlarge))
}

fn Generator.figure(edit self) -> Figure {
  word: Text = one_of(edit @rng, ["circle", "circle", "square", "triangle", "polygon", "line"])
  tip = (F64(@rng.between(-2, 2)), 1.0)
  points: List<(F64, F64)> = if word == "line" and @rng.chance(0.5) {
    [(0.0, 0.0), tip]
  } else if word is "polygon" | "line" {
    [(0.0, 0.5), (1.0, 0.0), tip]
  } else {
    []
  }

  Figure { word, points, pen: if @rng.chance(0.3) { 0.25 } else { none } }
}

// `copies` is the most that the repeats around it can make.
fn Generator.part(edit self, nesting: Int, copies: Int, may_call: Bool) -> Part {
  @ids += 1
  id = @ids
  may_enlarge = @rng.chance(0.3)
  can_call = may_call and (not may_enlarge or @may_grow or @motif == 0)
  var tweaks = @tweaks(may_enlarge), inner_copies = copies
  thing: Thing = match @rng.below(if nesting > 0 { 16 } else { 10 }) {
    0..=4 if can_call and copies <= @calls_left => {
      @calls_left -= copies
      other = @rng.between(@first_callable, 3)
      tweaks.push(Tweak { verb: :scale, ranges: [fixed(units[@motif] / units[other])] })
      :call(other)
    }
    0..=9 => {
      size = units[@motif] * one_of(edit @rng, [0.5, 1.0, 2.0, 4.0])
      tweaks.push(Tweak { verb: :scale, ranges: [fixed(size)] })
      :shape(@figure())
    }
    10 => if @rng.chance(0.3) { :blank } else { :group }
    11..=13 => {
      (fewest, most) = one_of(edit @rng, [(0, 0), (0, 2), (2, 2), (1, 3), (3, 3)])
      inner_copies *= most
      :repeat(Run { fewest, most, is_alike: @rng.chance(0.3), step: @tweaks(may_enlarge) })
    }
    else => :choose
  }

  count = if thing is :group | :repeat(_) | :choose { @rng.between(1, 3) } else { 0 }
  var inner = List.filled_by(count, _ => @part(nesting - 1, inner_copies, can_call))
  if thing is :choose {
    for edit each in inner { each.weight = one_of(edit @rng, [0.0, 0.5, 1.0, 3.0]) }
    inner[@rng.below(count)].weight = 2.0
  }

  name: Text? = if @rng.chance(0.4) { "n{id}" } else { none }
  @with_ends(Part { id, name, weight: none, thing, inner, tweaks })
}

// What the outline calls it.
pub fn Thing.word(self) -> Text {
  match self {
    :shape(figure) => figure.word
    :call(motif) => "m{motif}"
    :group => "group"
    :repeat(_) => "repeat"
    :choose => "choose"
    :blank => "nothing"
  }
}

fn tweaks_text(tweaks: [Tweak]) -> Text {
  tweaks
    .map(tweak => {
      numbers = tweak.ranges.map(r => if r.low == r.high { "{r.low}" } else { "{r.low}..{r.high}" })
      "{tweak.verb.name} {tweak.color} {numbers.join(" ")}"
    })
    .join(" ")
}

fn Part.text(self) -> Text {
  block = "\{\n{parts_text(@inner)}}"
  thing = match @thing {
    :shape(figure) => {
      points = figure.points.map(((x, y)) => "{x},{y}").join(" ")
      "{figure.word} {points} {figure.pen.map(width => "pen {width}") else ""}"
    }
    :call(_) | :blank => @thing.word()
    :group => block
    :repeat(run) => {
      alike = if run.is_alike { "alike" } else { "" }
      "repeat {run.fewest}..{run.most} {alike} {tweaks_text(run.step)} {block}"
    }
    :choose => "choose {block}"
  }

  weight = @weight.map(weight => "{weight} ") else ""
  count = @count.map(((fewest, most)) => "generations {fewest}..{most}") else ""
  until = @until.map(pixels => "until {pixels}") else ""
  "{weight}{@name.map(name => "{name}: ") else ""}{thing} {until} {tweaks_text(@tweaks)} {count}\n"
}

fn parts_text(parts: [Part]) -> Text { parts.map(part => part.text()).join("") }

pub fn Sample.text(self) -> Text {
  var text = "canvas 300 200\nbackground none\n"
  for motif in 1..@motifs.size {
    ending = @endings.get(motif).map(parts => " ending \{\n{parts_text(parts)}}") else ""
    text.add("motif m{motif} \{\n{parts_text(@motifs[motif])}}{ending}\n")
  }

  text + parts_text(@motifs[0])
}
