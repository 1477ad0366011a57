// A slow, obvious model of what a sample draws, which uses none of the program's code. It recurses
// in source order, skips no motif for being small, and carries each point out to the page alone.
import colors
import fnv
import splitmix
import ./model_ends { Kind, Order, kind_of_last, parts_of }
import ./model_matrix { Matrix }
import ./samples { Figure, Part, Sample, Thing, Tweak, Verb }

// A hash of the seed and of a path. Students keep their seeds, so this has to stay as it is.
data Luck { state: u64 }

fn Luck.numbered(self, number: u64) -> Luck {
  Luck { state: splitmix.mix(splitmix.mix(@state +% splitmix.increment) ^ number) }
}

fn Luck.named(self, name: Str) -> Luck { @numbered(fnv.hash_64(name)) }
fn Luck.share(self) -> F64 { (F64(@state >> 12) + 0.5) / F64(1 << 52) }

fn Luck.count(self, fewest: Int, most: Int) -> Int {
  fewest + Int(@named("#count").state % u64(most - fewest + 1))
}

// Gives each part its name, or for an unnamed one, what it draws and a count, as in "circle#2".
fn find_keys(parts: [Part], edit counts: Map<Text, Int>, edit keys: Map<Int, Text>) {
  for part in parts {
    if part.name is some(name) {
      keys[part.id] = name
      var own_counts = Map<Text, Int>()
      find_keys(part.inner, edit own_counts, edit keys)
    } else {
      word: Text = if part.thing is :group { `{` } else { part.thing.word() }
      counts.increment(word)
      keys[part.id] = "{word}#{counts[word]}"
      find_keys(part.inner, edit counts, edit keys)
    }
  }
}

// A tweak, with a number picked from each of its ranges.
data Change { verb: Verb, numbers: List<F64>, color: Text }

fn picked(tweaks: [Tweak], luck: Luck) -> List<Change> {
  var counts = Map<Text, Int>()
  tweaks.map(tweak => {
    word = tweak.verb.name
    numbers = tweak.ranges.map(range => {
      counts.increment(word)
      range.low + (range.high - range.low) * luck.named("{word}#{counts[word]}").share()
    })

    Change { verb: tweak.verb, numbers, color: tweak.color }
  })
}

// One copy in a repeat, how many are left with it, how much it's magnified, and what it's in.
pub data Lap { repeat: Frozen<Part>, left: Int, zoom: Oval, holder: Kind }

// Every change from the page down to a part, the motifs that it's inside, with how much each of
// those is magnified and what governs it, and the repeats that it's inside.
pub data Path {
  changes: List<Change> = [],
  motifs: List<Int> = [],
  zooms: List<Oval> = [],
  orders: List<Order> = [],
  kinds: List<Kind> = [],
  laps: List<Lap> = [],
}

// One copy of a part. Only a repeat has laps, and only a motif's copy has a kind.
pub data Visit { id: Int, thing: Thing, path: Path, laps: List<Lap> = [], kind: Kind = Kind {} }

type Walk { keys: Map<Int, Text>, depth_limit: Int, visits: List<Visit> = [] }

pub fn visits(sample: Sample, seed: Int, depth_limit: Int) -> List<Visit> {
  var keys = Map<Int, Text>()
  for parts in sample.motifs + sample.endings.values() {
    var counts = Map<Text, Int>()
    find_keys(parts, edit counts, edit keys)
  }

  var walk = Walk { keys, depth_limit }
  walk.add(sample, sample.motifs[0], Path {}, Luck { state: 0 }.numbered(u64.wrap(seed)))
  walk.visits
}

fn Walk.add(edit self, sample: Sample, parts: [Part], above: Path, scope: Luck) {
  for part in parts {
    own = scope.named(@keys[part.id])
    inside = if part.name is none { scope } else { own }
    var path = Path { ..above, changes: above.changes + picked(part.tweaks, own) }
    @visits.push(Visit { id: part.id, thing: part.thing, path })
    match part.thing {
      :shape(_) | :blank => {}
      :call(motif) => {
        count = part.count.map(((fewest, most)) => own.count(fewest, most))
        path.orders.push(Order { motif, count, until: part.until })
        kind = kind_of_last(sample, path.orders, path.oval().long)
        @visits[@visits.size - 1].kind = kind
        if path.motifs.size == @depth_limit { continue }
        path.motifs.push(motif)
        path.zooms.push(path.oval())
        path.kinds.push(kind)
        @add(
          sample,
          parts_of(sample, kind),
          path,
          if kind.left == 0 { own.named("#ending") } else { own },
        )
      }
      :group => @add(sample, part.inner, path, inside)
      :repeat(run) => {
        (count, visit, repeat) =
          (own.count(run.fewest, run.most), @visits.size - 1, Frozen.of(part))
        for index in 0..count {
          lap = Lap {
            repeat,
            left: count - index,
            zoom: path.oval(),
            holder: path.kinds.last() else Kind {},
          }

          @visits[visit].laps.push(lap)
          number = if run.is_alike { u64(0) } else { u64(index) }
          @add(
            sample,
            part.inner,
            Path { ..path, laps: path.laps + [lap] },
            inside.numbered(number),
          )
          path.changes.append(picked(run.step, own.numbered(number)))
        }
      }
      :choose => @add(sample, [@winner(part.inner, inside)], path, inside)
    }
  }
}

fn Walk.winner(self, alternatives: [Part], luck: Luck) -> Part {
  alternatives.min_by(part => {
    -luck.named(@keys[part.id]).named("#race").share().ln() / (part.weight else 1.0)
  }) else panic("a choice has an alternative")
}

// Carries a point outward, through the innermost change first.
fn Path.carry(self, point: (F64, F64), is_direction: Bool = false) -> (F64, F64) {
  var x = point.0, y = point.1
  for change in reverse @changes {
    n = change.numbers
    (x, y) = match change.verb {
      :move => if is_direction { (x, y) } else { (x + n[0], y + n[1]) }
      :turn => {
        (sin, cos) = (n[0].to_radians().sin(), n[0].to_radians().cos())
        (x * cos - y * sin, x * sin + y * cos)
      }
      :scale => (x * n[0], y * n[0])
      :stretch => (x * n[0], y * n[1])
      :mirror => (-x, y)
      :flip => (x, -y)
      :color | :blend | :opacity => (x, y)
    }
  }

  (x, y)
}

// What becomes of a circle with a radius of 1: the matrix [xx xy; xy yy] stretches it to that shape
// without turning it. Unlike an ellipse's angle, those numbers don't jump when it's nearly round.
// It's flat if it has been scaled to 0 in some direction.
pub data Oval { long: F64, short: F64, xx: F64, xy: F64, yy: F64, is_flat: Bool, matrix: Matrix }

pub fn Path.oval(self) -> Oval {
  (a, b) = (@carry((1.0, 0.0), true), @carry((0.0, 1.0), true))
  (xx, xy, yy) = (a.0 * a.0 + b.0 * b.0, a.0 * a.1 + b.0 * b.1, a.1 * a.1 + b.1 * b.1)
  area = (a.0 * b.1 - a.1 * b.0).abs()
  long = ((xx + yy) / 2.0 + ((xx - yy) / 2.0).hypot(xy)).sqrt()
  sum = long + area / long
  is_flat = @changes.any(change => change.verb is :scale | :stretch and change.numbers.has(0.0))
  Oval {
    long,
    short: area / long,
    xx: (xx + area) / sum,
    xy: xy / sum,
    yy: (yy + area) / sum,
    is_flat,
    matrix: Matrix { a: a.0, b: b.0, c: a.1, d: b.1 },
  }
}

fn corners(figure: Figure) -> List<(F64, F64)> {
  height = 0.75.sqrt()
  match figure.word {
    "circle" => []
    "square" => [(-0.5, -0.5), (0.5, -0.5), (0.5, 0.5), (-0.5, 0.5)]
    "triangle" => [(-0.5, -height / 3.0), (0.5, -height / 3.0), (0.0, height * 2.0 / 3.0)]
    else => figure.points
  }
}

fn longer_side(figure: Figure) -> F64 {
  var side = if figure.word == "circle" { 1.0 } else { 0.0 }
  for a in corners(figure) {
    for b in corners(figure) { side = max(side, max(a.0 - b.0, a.1 - b.1)) }
  }

  side
}

fn pen(figure: Figure) -> F64? {
  figure.pen else if figure.word == "line" { longer_side(figure) / 20.0 } else { none }
}

pub fn own_size(figure: Figure) -> F64 { longer_side(figure) + (pen(figure) else 0.0) }

fn drawn_size(figure: Figure, path: Path) -> F64 {
  (oval, points) = (path.oval(), corners(figure))
  (xs, ys) = (points.map(point => point.0), points.map(point => point.1))
  radii = points.map(((x, y)) => {
    (across, up) = path.carry((x - middle(xs), y - middle(ys)), is_direction: true)
    across.hypot(up)
  })

  diameter = 2.0 * (radii.max() else F64.infinity())
  min(longer_side(figure) * oval.long, diameter) + (pen(figure) else 0.0) * oval.short
}

fn middle(values: [F64]) -> F64 { ((values.min() else 0.0) + (values.max() else 0.0)) / 2.0 }

// An element of the SVG. Its numbers are a center and an Oval's matrix, or else its corners.
pub data Element {
  kind: Text,
  numbers: List<F64>,
  fill: Text,
  stroke: Text?,
  stroke_width: F64,
  opacity: F64,
}

fn Path.paint(self) -> (Text, F64) {
  var ink = (0.0, 0.0, 0.0), opacity = 1.0
  for change in @changes {
    if change.verb == :opacity { opacity *= change.numbers[0] }
    other = colors.parse(change.color)?.to_oklab() else continue
    share = change.numbers.first() else 1.0
    ink = (
      ink.0 + (other.0 - ink.0) * share,
      ink.1 + (other.1 - ink.1) * share,
      ink.2 + (other.2 - ink.2) * share,
    )
  }

  ("{colors.oklab(ink.0, ink.1, ink.2)}", opacity)
}

// The middle of a sample's canvas is at (150, 100), and an SVG's y points down.
fn element(figure: Figure, path: Path) -> Element {
  oval = path.oval()
  is_round = figure.word == "circle"
  points: List<(F64, F64)> = if is_round { [(0.0, 0.0)] } else { corners(figure) }
  var numbers = List<F64>()
  for (x, y) in points.map(point => path.carry(point)) { numbers.extend([150.0 + x, 100.0 - y]) }
  if is_round {
    numbers.extend([oval.xx / 2.0, -oval.xy / 2.0, oval.yy / 2.0])
  }

  (color, opacity) = path.paint()
  Element {
    kind: if is_round { "ellipse" } else if figure.word == "line" { "polyline" } else { "polygon" },
    numbers,
    fill: if pen(figure) is none { color } else { "none" },
    stroke: pen(figure).map(_ => copy color),
    stroke_width: (pen(figure) else 0.0) * oval.short,
    opacity,
  }
}

// A shape that's large enough to see. Two can be alike in all but their `position` among the
// visits.
pub data Seen { position: Int, id: Int, motifs: List<Int>, size: F64, element: Element }

// A size that's this share of the smallest still counts as reaching it.
const rounding = 1.0 - 1e-9

pub fn is_visible(size: F64, zoom: Oval, min_size: F64) -> Bool {
  size * zoom.long >= min_size * rounding and size * zoom.short >= 0.001 * rounding
}

pub fn is_seen(figure: Figure, path: Path, min_size: F64) -> Bool {
  drawn_size(figure, path) >= min_size * rounding
    and is_visible(own_size(figure), path.oval(), min_size)
}

pub fn visible(all: [Visit], min_size: F64) -> List<Seen> {
  var seen = List<Seen>()
  for position, visit in all {
    :shape(figure) = visit.thing else continue
    (id, path) = (visit.id, visit.path)
    size = drawn_size(figure, path)
    if is_seen(figure, path, min_size) {
      seen.push(Seen { position, id, motifs: path.motifs, size, element: element(figure, path) })
    }
  }

  seen
}
