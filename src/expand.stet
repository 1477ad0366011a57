// Turns a sketch into the marks that it stands for.
//
// The largest motif copy is always expanded next, so that a drawing which runs into the shape limit
// loses its finest details, and not its last branches. The marks are put in source order afterward.
import ./chance { Dice }
import ./layers { Node }
import ./limits { Limit, Limits, Reached }
import ./placement { Placement }
import ./sizes
import ./sketch { Branch, MotifId, Repeat, Shape, Sketch, page }

// One shape on the page. It's `depth` motif copies down, and the innermost is a copy of `motif`.
pub data Mark { shape: Frozen<Shape>, placement: Placement, motif: MotifId, depth: Size }

pub data Drawing {
  marks: List<Mark>,  // from the bottom to the top
  reached: Set<Reached>,
}

// One copy of a motif, and its node in the tree of what has been made.
data Instance { motif: MotifId, depth: Size, node: Size }

// Where a list of branches is drawn, and the dice of the scope that they're in.
data Site { owner: Instance, placement: Placement, dice: Dice }

// A motif copy that's still to be expanded, and the size of the largest shape that it could draw.
data Waiting { site: Site, size: F64 }

type Expansion {
  limits: Limits,
  largest_shapes: List<F64>,  // for each motif
  steps_left: Int,
  nodes: List<Node> = [Node { parent: 0, is_shape: false }],
  marks: List<(Size, Mark)> = [],  // with their nodes
  waiting: Heap<Waiting> = Heap(),
  reached: Set<Reached> = Set(),
}

// The shapes or the steps have run out, which ends the whole expansion.
type Exhausted {}

pub fn expand(sketch: Sketch, seed: Int, limits: Limits) -> Drawing {
  largest_shapes = sizes.largest_shapes(sketch)
  var expansion = Expansion { limits, largest_shapes, steps_left: limits.steps }
  expansion.run(sketch, Dice(seed)) catch Exhausted(_) {}
  spans = layers.spans(expansion.nodes)
  expansion.marks.sort_by_int(((node, _)) => spans[node].start)
  Drawing { marks: expansion.marks.map(((_, mark)) => mark), reached: expansion.reached }
}

fn goes_first(a: Waiting, b: Waiting) -> Bool {
  if a.size != b.size { a.size > b.size } else { a.site.owner.node < b.site.owner.node }
}

fn Expansion.run(edit self, sketch: Sketch, dice: Dice) {
  root = Instance { motif: page, depth: 0, node: 0 }
  @place_all(sketch.motifs[page].branches, Site { owner: root, placement: Placement {}, dice })
  while @waiting.pop(goes_first) is some(next) {
    @place_all(sketch.motifs[next.site.owner.motif].branches, next.site)
  }
}

fn Expansion.place_all(edit self, branches: [Branch], site: Site) {
  for branch in branches { @place(branch, site) }
}

fn Expansion.place(edit self, branch: Branch, around: Site) {
  @take_step(around.owner)
  dice = around.dice.for_tag(branch.tag)
  placement = around.placement.adjusted(branch.adjustments, dice)
  if not placement.frame.is_drawable() { return @report(:range, around.owner.motif) }

  // Branches in braces with no name stay in the scope around them, as they do for the parser.
  site = Site { ..around, placement, dice }
  inside = if branch.name is none { Site { ..site, dice: around.dice } } else { site }
  match branch.content {
    :shape(shape) => @draw(shape, site)
    :motif(motif) => @enqueue(motif, site)
    :group(branches) => @place_all(branches, inside)
    :repeat(repeat) => @repeat(repeat, inside, dice)
    :choice(choice) => @place(choice.branches[chance.choose(choice.odds, inside.dice)], inside)
  }
}

// `dice` are the repeat's own, for its count and its steps.
fn Expansion.repeat(edit self, repeat: Repeat, first: Site, dice: Dice) {
  var placement = first.placement
  for index in 0..repeat.count.pick(dice) {
    @take_step(first.owner)
    number = if repeat.is_alike { 0 } else { index }
    @place_all(repeat.branches, Site { ..first, placement, dice: first.dice.for_copy(number) })
    placement = placement.adjusted(repeat.step, dice.for_copy(number))
  }
}

fn Expansion.draw(edit self, shape: Frozen<Shape>, site: Site) {
  (owner, placement) = (site.owner, site.placement)
  if not @limits.is_visible(shape.size() * placement.frame.magnification()) { return }
  if @marks.size == @limits.shapes { @stop(:shapes, owner) }
  @marks.push((@nodes.size, Mark { shape, placement, motif: owner.motif, depth: owner.depth }))
  @nodes.push(Node { parent: owner.node, is_shape: true })
}

fn Expansion.enqueue(edit self, motif: MotifId, site: Site) {
  size = @largest_shapes[motif] * site.placement.frame.magnification()
  if not @limits.is_visible(size) { return }
  if site.owner.depth >= @limits.depth { return @report(:depth, motif) }
  instance = Instance { motif, depth: site.owner.depth + 1, node: @nodes.size }
  @nodes.push(Node { parent: site.owner.node, is_shape: false })
  @waiting.push(Waiting { site: Site { ..site, owner: instance }, size }, goes_first)
}

fn Expansion.take_step(edit self, owner: Instance) {
  if @steps_left <= 0 { @stop(:steps, owner) }
  @steps_left -= 1
}

fn Expansion.report(edit self, limit: Limit, motif: MotifId) {
  @reached.add(Reached { limit, motif })
}

fn Expansion.stop(edit self, limit: Limit, owner: Instance) {
  @report(limit, owner.motif)
  fail Exhausted {}
}
