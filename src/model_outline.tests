// What the outline of a sample should say, worked out from the model's visits. It's only for
// samples whose motifs don't enlarge each other, though one may enlarge itself.
import ./model { Lap, Oval, Visit, is_seen, is_visible, own_size, visits }
import ./model_growth { could_lead_to_growth }
import ./samples { Part, Sample, Tweak }

// What an outline says about one motif.
pub data Section { summary: Text, limits: Set<Text>, rows: List<Row> }

// A branch, how many braces it's in, and how often each thing became of it, as in "too small".
pub data Row { label: Text, level: Int, counts: Map<Text, Int> }

pub fn title(motif: Int) -> Text {
  if motif == 0 { "the page" } else { "motif m{motif}" }
}

// The motif to name for a place that's inside these copies, from the outermost to the innermost.
pub fn most_copied(motifs: [Int]) -> Int {
  counts = motifs.map(motif => motifs.count(other => other == motif))
  at = counts.find_last_where(count => count == counts.max()) else return 0
  motifs[at]
}

pub fn counted(count: Int, one: Str, many: Str) -> Text {
  "{count.with_commas()} {if count == 1 { one } else { many }}"
}

fn most_enlarged(tweaks: [Tweak]) -> F64 {
  var product = 1.0
  for tweak in tweaks {
    if tweak.verb is :scale | :stretch {
      product *= tweak.ranges.map(range => max(range.low.abs(), range.high.abs())).max() else 1.0
    }
  }

  product
}

// The largest shape that the parts could draw, by every path that meets no motif twice.
fn largest(sample: Sample, parts: [Part], inside: List<Int>) -> F64 {
  sizes = parts.filter(part => part.weight != 0.0).map(part => {
    size = match part.thing {
      :shape(figure) => own_size(figure)
      :call(motif) if inside.has(motif) => 0.0
      :call(motif) => largest(sample, sample.motifs[motif], inside + [motif])
      :repeat(run) => {
        growths = List.filled_by(run.most, index => most_enlarged(run.step).powi(index))
        (growths.max() else 0.0) * largest(sample, part.inner, inside)
      }
      :group | :choose | :blank => largest(sample, part.inner, inside)
    }

    size * most_enlarged(part.tweaks)
  })

  sizes.max() else 0.0
}

// Whether anything could be seen in this lap or a later one.
fn is_worth_running(sample: Sample, lap: Lap, min_size: F64) -> Bool {
  :repeat(run) = lap.repeat.thing else panic("only a repeat has laps")
  if not lap.zoom.is_flat and could_lead_to_growth(sample, lap.repeat.inner) { return true }
  size = largest(sample, lap.repeat.inner, [])
  List
    .filled_by(lap.left, index => size * most_enlarged(run.step).powi(index))
    .any(each => is_visible(each, lap.zoom, min_size))
}

// The largest shape that a motif could draw, and whether it could lead to one that surely grows.
data Prospect { size: F64, has_growth: Bool }

fn Prospect.is_too_small(self, zoom: Oval, min_size: F64) -> Bool {
  (zoom.is_flat or not @has_growth) and not is_visible(@size, zoom, min_size)
}

// A visit that expansion has to make, because no motif copy or repeat around it is too small. It's
// in a copy of `owner`, whose largest shape could be `owner_size` across.
pub data Step { visit: Visit, owner: Int, owner_size: F64, outcome: Text }

pub fn steps(sample: Sample, seed: Int, depth: Int, min_size: F64) -> List<Step> {
  prospects = List.filled_by(sample.motifs.size, id => Prospect {
    size: largest(sample, sample.motifs[id], [id]),
    has_growth: could_lead_to_growth(sample, sample.motifs[id]),
  })

  visits(sample, seed, depth).filter_map(visit => {
    path = visit.path
    var owner_size = F64.infinity()
    for at, motif in path.motifs {
      owner_size = prospects[motif].size * path.zooms[at].long
      if prospects[motif].is_too_small(path.zooms[at], min_size) { return none }
    }

    if not path.laps.all(lap => is_worth_running(sample, lap, min_size)) { return none }
    laps_run = visit.laps.count(lap => is_worth_running(sample, lap, min_size))
    zoom = path.oval()
    outcome: Text = match visit.thing {
      :shape(figure) if not is_seen(figure, path, min_size) => "too small"
      :call(motif) if prospects[motif].size == 0.0 => "with no shapes"
      :call(motif) if prospects[motif].is_too_small(zoom, min_size) => "too small"
      :call(_) if path.motifs.size == depth => "cut off by a limit"
      :repeat(_) if laps_run == visit.laps.size => "drawn"
      :repeat(_) if laps_run > 0 => "drawn until too small"
      :repeat(_) if largest(sample, visit.laps[0].repeat.inner, []) == 0.0 => "with no shapes"
      :repeat(_) => "too small"
      else => "drawn"
    }

    Step { visit, owner: path.motifs.last() else 0, owner_size, outcome }
  })
}

fn rows(parts: [Part], level: Int, all: [Step]) -> List<Row> {
  parts.flat_map(part => {
    var counts = Map<Text, Int>()
    for step in all {
      if step.visit.id == part.id { counts.increment(step.outcome) }
    }

    label = "{part.name.map(name => "{name}: ") else ""}{part.thing.word()}"
    [Row { label, level, counts }] + rows(part.inner, level + 1, all)
  })
}

fn summary(motif: Int, all: [Step]) -> Text {
  drawn = all.filter(step => step.outcome == "drawn")
  shapes = drawn.filter(step => step.visit.thing is :shape(_))
  own = "{counted(shapes.count(step => step.owner == motif), "shape", "shapes")} of its own"
  if motif == 0 { return "{own}, {shapes.size.with_commas()} in all" }
  copies = drawn.filter(step => step.visit.thing == :call(motif))
  deepest = copies.map(step => step.visit.path.motifs.size + 1).max() else return "not drawn"
  inside = shapes.count(step => step.visit.path.motifs.has(motif)).with_commas()
  "{counted(copies.size, "copy", "copies")} down to depth {deepest}, {own}, {inside} in all"
}

// The sections by title, when only the depth limit is reached.
pub fn sections(sample: Sample, seed: Int, depth: Int, min_size: F64) -> Map<Text, Section> {
  all = steps(sample, seed, depth, min_size)
  too_deep = all.filter_map(step => {
    if step.visit.thing is :call(motif) and step.outcome == "cut off by a limit" {
      most_copied(step.visit.path.motifs + [motif])
    } else {
      none
    }
  })

  var found = Map<Text, Section>()
  for motif, parts in sample.motifs {
    var section = Section { summary: summary(motif, all), limits: Set(), rows: [] }
    if section.summary != "not drawn" { section.rows = rows(parts, 1, all) }
    if too_deep.has(motif) {
      section.limits.add("reached the depth limit of {depth} (--max-depth)")
    }

    found[title(motif)] = section
  }

  found
}
