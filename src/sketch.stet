// A sketch as it was written, before anything is expanded.
import colors { Color }
import graph { Graph }
import ./chance { Amount, Count, Odds, Tag }
import ./geometry { Frame, Point }
import ./ink { Ink }

pub data Sketch {
  canvas: Canvas,
  motifs: List<Motif>,
  families: List<Int>,  // for each motif, a number that's below the number of motifs
  branch_count: Size,
}

// A position in `Sketch.motifs`.
pub type MotifId = Size

// The branches outside any motif make up the first one.
pub const page: MotifId = 0

pub data Motif { name: Text, branches: List<Branch>, ending: Ending? }

// It's kept as a named group, so that the branches in it have names and choices of their own.
pub type Ending = Branch where it.content is :group(_)

pub fn Motif.ending_branches(self) -> [Branch] {
  if @ending is some(ending) { ending.content.branches() } else { [] }
}

pub fn Motif.mentioned(self) -> List<(MotifId, Ends)> {
  mentioned(@branches) + mentioned(@ending_branches())
}

pub type Pixels = Int where it >= 1

pub data Canvas {
  width: Pixels = 800,
  height: Pixels = 800,
  background: Color? = colors.rgb(255, 255, 255),
}

// One line of a sketch: something to draw, and how it's placed.
pub data Branch {
  id: Size,  // below `Sketch.branch_count`
  name: Text?,
  word: Text,  // what it draws, such as "circle", "repeat" or a motif's name
  tag: Tag,    // from its name if it has one
  content: Content,
  adjustments: List<Adjustment>,
  ends: Ends = Ends {},  // only if it draws a motif
}

// Where a branch says that its motif's family ends.
pub data Ends { count: Count? = none, until: F64? = none }

pub type Content =
  | shape(Frozen<Shape>)  // It's shared by all the marks that are made from it.
  | motif(MotifId)
  | group(List<Branch>)
  | repeat(Frozen<Repeat>)  // A long one is put aside and taken up again.
  | choice(Choice)

// One of the branches is drawn, by the odds at the same position.
pub data Choice { odds: List<Odds>, branches: List<Branch> } where odds.size == branches.size > 0

// The first copy is drawn as it is, and each later one is a `step` on from the one before.
// Copies that are alike all make the same random choices.
pub data Repeat { count: Count, is_alike: Bool, step: List<Adjustment>, branches: List<Branch> }

// A shape with a pen is drawn as an outline of that width. One without is filled.
pub type Shape { pub readonly form: Form, middle: Point, extent: F64, pub pen: F64? }

// A line can't be filled, so it starts with a pen that suits its length.
pub fn Shape.new(form: Form) -> Shape {
  (middle, extent) = form.box()
  Shape { form, middle, extent, pen: if form is :line(_) { extent / 20.0 } else { none } }
}

// How far across the shape is in its own units, with its outline.
pub fn Shape.size(self) -> F64 { @extent + (@pen else 0.0) }

// How far across it's drawn. Stretching a line sideways doesn't make it any longer, so a shape is
// never larger than the circle around its middle that holds it.
pub fn Shape.size_in(self, frame: Frame) -> F64 {
  var across = @extent * frame.magnification()
  if @form is :polygon(points) | :line(points) {
    var radius = 0.0
    for point in points { radius = max(radius, frame.distance(@middle, point)) }
    across = min(across, 2.0 * radius)
  }

  across + (@pen_in(frame) else 0.0)
}

// The pen stays round in a stretched frame, and follows its narrower direction.
pub fn Shape.pen_in(self, frame: Frame) -> F64? { (try @pen) * frame.least_magnification() }

// A circle is 1 across, and is centered on the origin.
pub type Form = circle | polygon(List<Point>) | line(List<Point>)

pub type Adjustment =
  | move(Amount, Amount)
  | turn(Amount)
  | scale(Amount)
  | stretch(Amount, Amount)
  | mirror
  | flip
  | color(Ink)
  | blend(Ink, Amount)
  | opacity(Amount)

// The branches in the content's braces.
pub fn Content.branches(self) -> [Branch] {
  match self {
    :shape(_) | :motif(_) => []
    :group(branches) => branches
    :repeat(repeat) => repeat.branches
    :choice(choice) => choice.branches
  }
}

// The parser refuses branches that nest any deeper, since every walk of a sketch recurses that far.
pub const max_nesting: Size = 100

// Each motif that's written among the branches, even if it could never be drawn.
pub fn mentioned(branches: [Branch], levels: Size = max_nesting) -> List<(MotifId, Ends)> {
  decreases levels  // The prover can't tell that `Content.branches` returns a part of the tree.

  var found = List<(MotifId, Ends)>()
  for branch in branches {
    if branch.content is :motif(motif) { found.push((motif, branch.ends)) }
    inner = branch.content.branches()
    if not inner.is_empty() { found.append(mentioned(inner, levels - 1)) }
  }

  found
}

// Motifs that contain each other as written get the same number.
pub fn find_families(motifs: [Motif]) -> List<Int> {
  holds = Graph.of(motifs, (edges, motif) => edges.add_all(motif.mentioned().map(each => each.0)))
  holds.strongly_connected_components().labels.map(label => Int(label))
}

pub fn Sketch.has_counts(self) -> Bool {
  @motifs.any(motif => motif.mentioned().any(((_, ends)) => ends.count is not none))
}

// How a motif is named in a message.
pub fn Sketch.title(self, motif: MotifId) -> Text {
  if motif == page { "the page" } else { "motif {@motifs[motif].name}" }
}

// The middle and the longer side of the box around the form, in its own units.
fn Form.box(self) -> (Point, F64) {
  match self {
    :circle => (Point { x: 0.0, y: 0.0 }, 1.0)
    :polygon(points) | :line(points) => {
      ((left, right), (bottom, top)) = (extremes(points, p => p.x), extremes(points, p => p.y))
      (Point { x: (left + right) / 2.0, y: (bottom + top) / 2.0 }, max(right - left, top - bottom))
    }
  }
}

fn extremes(points: [Point], coordinate: fn(Point) -> F64) -> (F64, F64) {
  var low = F64.infinity(), high = -F64.infinity()
  for point in points {
    low = min(low, coordinate(point))
    high = max(high, coordinate(point))
  }

  (low, high)
}
