// Turns a sketch into the marks that it stands for.
//
// The largest motif copy is always expanded next, so that a drawing which runs into the shape limit
// loses its finest details, and not its last branches. The marks are put in source order afterward.
import ./layers { Node }
import ./limits { Limit, Limits, Reached }
import ./placement { Placement }
import ./sizes
import ./sketch { Branch, MotifId, Repeat, Shape, Sketch, page }

// One shape on the page. It's `depth` motif copies down, and the innermost is a copy of `motif`.
pub data Mark { shape: Frozen<Shape>, placement: Placement, motif: MotifId, depth: Size }

pub data Drawing {
  marks: List<Mark>,  // from the bottom to the top
  reached: Set<Reached>,
}

// One copy of a motif, and its node in the tree of what has been made.
data Instance { motif: MotifId, depth: Size, node: Size }
data Waiting { instance: Instance, placement: Placement, size: F64 }

type Expansion {
  limits: Limits,
  largest_shapes: List<F64>,  // for each motif
  steps_left: Int,
  nodes: List<Node> = [Node { parent: 0, is_shape: false }],
  marks: List<(Size, Mark)> = [],  // with their nodes
  waiting: Heap<Waiting> = Heap(),
  reached: Set<Reached> = Set(),
}

// The shapes or the steps have run out, which ends the whole expansion.
type Exhausted {}

pub fn expand(sketch: Sketch, limits: Limits) -> Drawing {
  largest_shapes = sizes.largest_shapes(sketch)
  var expansion = Expansion { limits, largest_shapes, steps_left: limits.steps }
  expansion.run(sketch) catch Exhausted(_) {}
  spans = layers.spans(expansion.nodes)
  expansion.marks.sort_by_int(((node, _)) => spans[node].start)
  Drawing { marks: expansion.marks.map(((_, mark)) => mark), reached: expansion.reached }
}

fn goes_first(a: Waiting, b: Waiting) -> Bool {
  if a.size != b.size { a.size > b.size } else { a.instance.node < b.instance.node }
}

fn Expansion.run(edit self, sketch: Sketch) {
  root = Instance { motif: page, depth: 0, node: 0 }
  @place_all(sketch.motifs[page].branches, root, Placement {})
  while @waiting.pop(goes_first) is some(next) {
    @place_all(sketch.motifs[next.instance.motif].branches, next.instance, next.placement)
  }
}

fn Expansion.place_all(edit self, branches: [Branch], owner: Instance, around: Placement) {
  for branch in branches { @place(branch, owner, around) }
}

fn Expansion.place(edit self, branch: Branch, owner: Instance, around: Placement) {
  @take_step(owner)
  placement = around.adjusted(branch.adjustments)
  if not placement.frame.is_drawable() { return @report(:range, owner.motif) }
  match branch.content {
    :shape(shape) => @draw(shape, owner, placement)
    :motif(motif) => @enqueue(motif, owner, placement)
    :group(branches) => @place_all(branches, owner, placement)
    :repeat(repeat) => @repeat(repeat, owner, placement)
  }
}

fn Expansion.repeat(edit self, repeat: Repeat, owner: Instance, first: Placement) {
  var placement = first
  for _ in 0..repeat.count {
    @take_step(owner)
    @place_all(repeat.branches, owner, placement)
    placement = placement.adjusted(repeat.step)
  }
}

fn Expansion.draw(edit self, shape: Frozen<Shape>, owner: Instance, placement: Placement) {
  if not @limits.is_visible(shape.size() * placement.frame.magnification()) { return }
  if @marks.size == @limits.shapes { @stop(:shapes, owner) }
  @marks.push((@nodes.size, Mark { shape, placement, motif: owner.motif, depth: owner.depth }))
  @nodes.push(Node { parent: owner.node, is_shape: true })
}

fn Expansion.enqueue(edit self, motif: MotifId, owner: Instance, placement: Placement) {
  size = @largest_shapes[motif] * placement.frame.magnification()
  if not @limits.is_visible(size) { return }
  if owner.depth >= @limits.depth { return @report(:depth, motif) }
  instance = Instance { motif, depth: owner.depth + 1, node: @nodes.size }
  @nodes.push(Node { parent: owner.node, is_shape: false })
  @waiting.push(Waiting { instance, placement, size }, goes_first)
}

fn Expansion.take_step(edit self, owner: Instance) {
  if @steps_left <= 0 { @stop(:steps, owner) }
  @steps_left -= 1
}

fn Expansion.report(edit self, limit: Limit, motif: MotifId) {
  @reached.add(Reached { limit, motif })
}

fn Expansion.stop(edit self, limit: Limit, owner: Instance) {
  @report(limit, owner.motif)
  fail Exhausted {}
}
