// What the outline of a sample should say, worked out from the model's visits. It's only for
// samples whose motifs don't enlarge each other, though one may enlarge itself.
import ./model { Lap, Oval, Visit, is_seen, is_visible, visits }
import ./model_ends { Kind, kinds_made, parts_of }
import ./model_growth { could_lead_to_growth }
import ./model_matrix { Matrix, fixed_matrix }
import ./model_sizes {
  largest, most_enlarged, ovals_of_copy, ovals_of_parts, shows_any, shows_any_lap,
}
import ./samples { Part, Sample }

// What an outline says about one motif.
pub data Section { summary: Text, limits: Set<Text>, rows: List<Row> }

// A branch, how many braces it's in, and how often each thing became of it, as in "too small".
pub data Row { label: Text, level: Int, counts: Map<Text, Int> }

pub fn title(motif: Int) -> Text {
  if motif == 0 { "the page" } else { "motif m{motif}" }
}

// The motif to name for a place that's inside these copies, from the outermost to the innermost.
pub fn most_copied(motifs: [Int]) -> Int {
  counts = motifs.map(motif => motifs.count(other => other == motif))
  at = counts.find_last_where(count => count == counts.max()) else return 0
  motifs[at]
}

pub fn counted(count: Int, one: Str, many: Str) -> Text {
  "{count.with_commas()} {if count == 1 { one } else { many }}"
}

// The largest shape that a motif or a lap could draw by its largest factors, the ovals of all its
// shapes, and whether it could lead to a motif that surely grows.
data Prospect { size: F64, ovals: List<Matrix>, has_growth: Bool }

fn Prospect.is_too_small(self, zoom: Oval, min_size: F64) -> Bool {
  (zoom.is_flat or not @has_growth)
    and not (is_visible(@size, zoom, min_size) and shows_any(@ovals, zoom.matrix, min_size))
}

fn lap_prospect(sample: Sample, lap: Lap) -> Prospect {
  parts = lap.repeat.inner
  Prospect {
    size: largest(sample, parts, lap.holder, []),
    ovals: ovals_of_parts(sample, parts, lap.holder, kind => ovals_of_copy(sample, kind)),
    has_growth: could_lead_to_growth(sample, parts, lap.holder),
  }
}

// Whether anything could be seen in this lap or a later one.
fn is_worth_running(in_laps: Map<(Int, Kind), Prospect>, lap: Lap, min_size: F64) -> Bool {
  :repeat(run) = lap.repeat.thing else panic("only a repeat has laps")
  prospect = in_laps[(lap.repeat.id, lap.holder)]
  if not lap.zoom.is_flat and prospect.has_growth { return true }
  is_short_fork = run.most <= 8
    and lap.repeat.inner.all(part => part.thing is :call(_))
    and fixed_matrix(run.step) is some(step)
    and not step.short() < step.long() * (1.0 - 1e-9)

  List
      .filled_by(lap.left, index => prospect.size * most_enlarged(run.step).powi(index))
      .any(each => is_visible(each, lap.zoom, min_size))
    and (is_short_fork
      or shows_any_lap(prospect.ovals, run.step, lap.left, lap.zoom.matrix, min_size))
}

// A visit that expansion has to make, because no motif copy or repeat around it is too small. It's
// in a copy of `owner`, whose largest shape could be `owner_size` across.
pub data Step { visit: Visit, owner: Int, owner_size: F64, outcome: Text }

pub fn Step.depth(self) -> Int { @visit.path.motifs.size }

pub fn steps(sample: Sample, seed: Int, depth: Int, min_size: F64) -> List<Step> {
  all = visits(sample, seed, depth)
  prospects = Map.of(
    Set.of(all.map(visit => visit.kind)).keys(),
    kind => (
      kind,
      Prospect {
        size: largest(sample, parts_of(sample, kind), kind, [kind]),
        ovals: ovals_of_copy(sample, kind),
        has_growth: could_lead_to_growth(sample, parts_of(sample, kind), kind),
      },
    ),
  )

  var in_laps = Map<(Int, Kind), Prospect>()
  for visit in all {
    lap = visit.laps.first() else continue
    _ = in_laps.get_or_insert_by((visit.id, lap.holder), () => lap_prospect(sample, lap))
  }

  all.filter_map(visit => {
    path = visit.path
    var owner_size = F64.infinity()
    for at, kind in path.kinds {
      owner_size = prospects[kind].size * path.zooms[at].long
      if prospects[kind].is_too_small(path.zooms[at], min_size) { return none }
    }

    if not path.laps.all(lap => is_worth_running(in_laps, lap, min_size)) { return none }
    laps_run = visit.laps.count(lap => is_worth_running(in_laps, lap, min_size))
    zoom = path.oval()
    outcome: Text = match visit.thing {
      :shape(figure) if not is_seen(figure, path, min_size) => "too small"
      :call(motif) if visit.kind.left == 0 and not sample.endings.has(motif) => "ended"
      :call(_) if prospects[visit.kind].size == 0.0 => "with no shapes"
      :call(_) if prospects[visit.kind].is_too_small(zoom, min_size) => "too small"
      :call(_) if path.motifs.size == depth => "cut off by a limit"
      :call(_) if visit.kind.left == 0 => "ended"
      :repeat(_) if laps_run == visit.laps.size => "drawn"
      :repeat(_) if laps_run > 0 => "drawn until too small"
      :repeat(_) if largest(sample, visit.laps[0].repeat.inner, visit.laps[0].holder, []) == 0.0 =>
        "with no shapes"
      :repeat(_) => "too small"
      else => "drawn"
    }

    Step { visit, owner: path.motifs.last() else 0, owner_size, outcome }
  })
}

fn rows(parts: [Part], level: Int, all: [Step]) -> List<Row> {
  parts.flat_map(part => {
    var counts = Map<Text, Int>()
    for step in all {
      if step.visit.id == part.id { counts.increment(step.outcome) }
    }

    label = "{part.name.map(name => "{name}: ") else ""}{part.thing.word()}"
    [Row { label, level, counts }] + rows(part.inner, level + 1, all)
  })
}

// The steps that drew the motif's ending.
fn endings(sample: Sample, motif: Int, all: [Step]) -> List<Step> {
  if not sample.endings.has(motif) { return [] }
  all.filter(step => step.outcome == "ended" and step.visit.thing == :call(motif))
}

fn ending_rows(sample: Sample, motif: Int, all: [Step]) -> List<Row> {
  parts = sample.endings.get(motif) else return []
  var counts = Map<Text, Int>()
  for _ in endings(sample, motif, all) { counts.increment("drawn") }
  [Row { label: "ending", level: 1, counts }] + rows(parts, 2, all)
}

fn summary(sample: Sample, motif: Int, all: [Step]) -> Text {
  drawn = all.filter(step => step.outcome == "drawn")
  shapes = drawn.filter(step => step.visit.thing is :shape(_))
  own = "{counted(shapes.count(step => step.owner == motif), "shape", "shapes")} of its own"
  if motif == 0 { return "{own}, {shapes.size.with_commas()} in all" }
  copies = drawn.filter(step => step.visit.thing == :call(motif)) + endings(sample, motif, all)
  deepest = copies.map(step => step.visit.path.motifs.size + 1).max() else return "not drawn"
  inside = shapes.count(step => step.visit.path.motifs.has(motif)).with_commas()
  "{counted(copies.size, "copy", "copies")} down to depth {deepest}, {own}, {inside} in all"
}

// The sections by title, when only the depth limit is reached.
pub fn sections(sample: Sample, seed: Int, depth: Int, min_size: F64) -> Map<Text, Section> {
  all = steps(sample, seed, depth, min_size)
  too_deep = all.filter_map(step => {
    if step.visit.thing is :call(motif) and step.outcome == "cut off by a limit" {
      most_copied(step.visit.path.motifs + [motif])
    } else {
      none
    }
  })

  var found = Map<Text, Section>()
  for motif, parts in sample.motifs {
    var section = Section { summary: summary(sample, motif, all), limits: Set(), rows: [] }
    if section.summary != "not drawn" {
      section.rows = rows(parts, 1, all) + ending_rows(sample, motif, all)
    }

    if too_deep.has(motif) {
      section.limits.add("reached the depth limit of {depth} (--max-depth)")
    }

    found[title(motif)] = section
  }

  found
}
