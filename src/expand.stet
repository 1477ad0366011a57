// Turns a sketch into the marks that it stands for.
//
// A drawing that runs into the shape limit keeps its largest shapes. The largest motif copy is
// always expanded next, so expansion can stop once that has nothing larger to offer than a shape
// that's been left out. The marks are put in source order afterward.
import ./chance { Dice }
import ./keeper { Entry, Keeper, Rank, rank }
import ./layers { Node, Span }
import ./limits { Limit, Limits, Reached }
import ./placement { Placement }
import ./sizes
import ./sketch { Branch, MotifId, Repeat, Shape, Sketch, page }

// One shape on the page. It's `depth` motif copies down, and the innermost is a copy of `motif`.
pub data Mark { shape: Frozen<Shape>, placement: Placement, motif: MotifId, depth: Size }

pub data Drawing {
  marks: List<Mark>,               // from the bottom to the top
  copies: List<(Instance, Span)>,  // each copy that was expanded, and the marks inside it
  tallies: List<Tally>,            // for each branch
  reached: Set<Reached>,
}

// What became of a branch. Each time that expansion comes to it is counted under one of these.
pub data Tally {
  drawn: Int = 0,
  too_small: Int = 0,
  shapeless: Int = 0,
  cut_short: Int = 0,  // a repeat that a limit kept from finishing
  cut_off: Int = 0,
}

// One copy of a motif, and its node in the tree of what has been made.
pub data Instance { motif: MotifId, depth: Size, node: Size }

// Where a list of branches is drawn, and the dice of the scope that they're in.
data Site { owner: Instance, placement: Placement, dice: Dice }

// How far a repeat has got. The dice are its own, for its count and its steps.
data Progress { dice: Dice, next: Size = 0 }

// A motif copy that's still to be expanded, or else the `rest` of a repeat.
data Job { branch_id: Size, site: Site, rest: (Frozen<Repeat>, Progress)? = none }

// A job, ranked by the largest shape that it could draw. The box keeps the heap quick to reorder.
data Waiting { rank: Rank, node: Size, job: Box<Job> }

data Found { branch_id: Size, mark: Mark }

type Expansion {
  limits: Limits,
  largest_shapes: List<F64>,  // for each motif
  tallies: List<Tally>,
  steps_left: Int,
  steps_in_turn: Int = 0,  // since something was last taken from `waiting`
  shapes: Keeper<Found>,   // numbered by their nodes
  nodes: List<Node> = [Node { parent: 0, is_shape: false }],
  copies: List<Instance> = [],
  waiting: Heap<Waiting> = Heap(),
  reached: Set<Reached> = Set(),
  is_out_of_steps: Bool = false,
}
  claim @steps_left >= 0
  claim @shapes.room == @limits.shapes
  claim every each in @reached {
    if each.limit == :shapes { @shapes.largest_lost is not none }
  }
  claim every entry in @shapes.kept() { entry.item.mark.depth <= @limits.depth }
  claim every next in @waiting.items() { next.job.site.owner.depth <= @limits.depth }

// Expansion ends because this runs down: nothing is queued without taking a step.
spec fn Expansion.work_left(self) -> Int { @steps_left + @waiting.size }

pub fn expand(sketch: Sketch, seed: Int, limits: Limits) -> Drawing {
  claim terminates
  claim result.marks.size <= limits.shapes
  claim every mark in result.marks { mark.depth <= limits.depth }

  // The shape limit is only blamed when the drawing is full.
  claim every each in result.reached {
    if each.limit == :shapes { result.marks.size == limits.shapes }
  }

  largest_shapes = sizes.largest_shapes(sketch)
  tallies = List.filled(sketch.branch_count, Tally {})
  shapes = Keeper<Found>(limits.shapes)
  var expansion = Expansion { limits, largest_shapes, tallies, steps_left: limits.steps, shapes }
  expansion.run(sketch, Dice(seed))
  spans = layers.spans(expansion.nodes)
  var kept = expansion.shapes.into_kept()
  kept.sort_by_int(entry => spans[entry.number].start)
  Drawing {
    marks: kept.map(entry => entry.item.mark),
    copies: expansion.copies.map(instance => (instance, spans[instance.node])),
    tallies: expansion.tallies,
    reached: expansion.reached,
  }
}

fn goes_first(a: Waiting, b: Waiting) -> Bool {
  if a.rank != b.rank { a.rank > b.rank } else { a.node < b.node }
}

fn Expansion.run(edit self, sketch: Sketch, dice: Dice) {
  root = Instance { motif: page, depth: 0, node: 0 }
  @open(sketch, Site { owner: root, placement: Placement {}, dice })
  while @is_worth_going_on() and @waiting.pop(goes_first) is some(next) {
    decreases @work_left()

    @steps_in_turn = 0
    job = next.job.value
    if job.rest is some((repeat, progress)) {
      @repeat(job.branch_id, repeat, progress, job.site)
    } else {
      @tallies[job.branch_id].drawn += 1
      @open(sketch, job.site)
    }
  }

  for next in @waiting.unordered() {
    edit tally = @tallies[next.job.branch_id]
    if next.job.rest is none { tally.cut_off += 1 } else { tally.cut_short += 1 }
  }

  for entry in @shapes.kept() { @tallies[entry.item.branch_id].drawn += 1 }
  if @shapes.largest_lost is some(lost) { @report(:shapes, lost.item.mark.motif) }
}

fn Expansion.is_worth_going_on(self) -> Bool {
  not @is_out_of_steps and @waiting.peek() is some(next) and not @shapes.has_lost(next.rank)
}

fn Expansion.open(edit self, sketch: Sketch, site: Site) {
  proved require site.owner.depth <= @limits.depth

  claim @work_left() <= (old self).work_left()

  @copies.push(site.owner)
  @place_all(sketch.motifs[site.owner.motif].branches, site)
}

fn Expansion.place_all(edit self, branches: [Branch], site: Site) {
  proved require site.owner.depth <= @limits.depth

  claim @work_left() <= (old self).work_left()

  for branch in branches { @place(branch, site) }
}

fn Expansion.place(edit self, branch: Branch, around: Site) {
  proved require around.owner.depth <= @limits.depth

  claim @work_left() <= (old self).work_left()

  if not @take_step(around.owner) { return @cut_off(branch.id) }
  dice = around.dice.for_tag(branch.tag)
  placement = around.placement.adjusted(branch.adjustments, dice)
  if not placement.frame.is_drawable() {
    @report(:range, around.owner.motif)
    return @cut_off(branch.id)
  }

  // Branches in braces with no name stay in the scope around them, as they do for the parser.
  site = Site { ..around, placement, dice }
  inside = if branch.name is none { Site { ..site, dice: around.dice } } else { site }
  if branch.content is :group(_) | :choice(_) { @tallies[branch.id].drawn += 1 }
  match branch.content {
    :shape(shape) => @draw(branch.id, shape, site)
    :motif(motif) => @enqueue(branch.id, motif, site)
    :group(branches) => @place_all(branches, inside)
    :repeat(repeat) => @repeat(branch.id, repeat, Progress { dice }, inside)
    :choice(choice) => @place(choice.branches[chance.choose(choice.odds, inside.dice)], inside)
  }
}

// A repeat can be long enough to use up every step, so it doesn't go on past the end of a turn.
fn Expansion.repeat(
  edit self,
  branch_id: Size,
  repeat: Frozen<Repeat>,
  progress: Progress,
  first: Site,
) {
  proved require first.owner.depth <= @limits.depth

  claim @work_left() <= (old self).work_left()

  Progress { dice, next } = progress
  var site = first
  for index in next..repeat.count.pick(dice) {
    if index > next and @steps_in_turn >= @limits.turn {
      return @put_aside(branch_id, repeat, Progress { dice, next: index }, site)
    }

    if not @take_step(site.owner) { return @cut_short(branch_id) }
    number = if repeat.is_alike { 0 } else { index }
    @place_all(repeat.branches, Site { ..site, dice: site.dice.for_copy(number) })
    site.placement = site.placement.adjusted(repeat.step, dice.for_copy(number))
  }

  @tallies[branch_id].drawn += 1
}

fn Expansion.put_aside(
  edit self,
  branch_id: Size,
  repeat: Frozen<Repeat>,
  progress: Progress,
  site: Site,
) {
  proved require site.owner.depth <= @limits.depth

  count = repeat.count.pick(progress.dice) - progress.next
  size =
    sizes.largest_in_copies(repeat, count, @largest_shapes) * site.placement.frame.magnification()
  owner = Instance { ..site.owner, node: @add_node(site.owner) }
  @add_job(Job { branch_id, site: Site { ..site, owner }, rest: (repeat, progress) }, size)
}

fn Expansion.draw(edit self, branch_id: Size, shape: Frozen<Shape>, site: Site) {
  proved require site.owner.depth <= @limits.depth

  (owner, placement) = (site.owner, site.placement)
  size = shape.size() * placement.frame.magnification()
  if not @limits.is_visible(size) {
    @tallies[branch_id].too_small += 1
    return
  }

  mark = Mark { shape, placement, motif: owner.motif, depth: owner.depth }
  number = @add_node(owner, is_shape: true)
  if @shapes.offer(Entry { rank: rank(size), number, item: Found { branch_id, mark } })
      is some(lost) {
    @nodes[lost.number].is_shape = false
    @cut_off(lost.item.branch_id)
  }
}

fn Expansion.enqueue(edit self, branch_id: Size, motif: MotifId, site: Site) {
  size = @largest_shapes[motif] * site.placement.frame.magnification()
  if not @limits.is_visible(size) {
    edit tally = @tallies[branch_id]
    if @largest_shapes[motif] == 0.0 { tally.shapeless += 1 } else { tally.too_small += 1 }
    return
  }

  if site.owner.depth >= @limits.depth {
    @report(:depth, motif)
    return @cut_off(branch_id)
  }

  owner = Instance { motif, depth: site.owner.depth + 1, node: @add_node(site.owner) }
  @add_job(Job { branch_id, site: Site { ..site, owner } }, size)
}

fn Expansion.add_job(edit self, take job: Job, size: F64) {
  proved require job.site.owner.depth <= @limits.depth

  @waiting.push(
    Waiting { rank: rank(size), node: job.site.owner.node, job: Box.of(job) },
    goes_first,
  )
}

fn Expansion.add_node(edit self, parent: Instance, is_shape: Bool = false) -> Size {
  @nodes.push(Node { parent: parent.node, is_shape })
  @nodes.size - 1
}

// Returns false if there are none left.
fn Expansion.take_step(edit self, owner: Instance) -> Bool {
  if @steps_left > 0 {
    @steps_left -= 1
    @steps_in_turn += 1
    return true
  }

  @is_out_of_steps = true
  @report(:steps, owner.motif)
  false
}

fn Expansion.cut_off(edit self, branch_id: Size) { @tallies[branch_id].cut_off += 1 }
fn Expansion.cut_short(edit self, branch_id: Size) { @tallies[branch_id].cut_short += 1 }

fn Expansion.report(edit self, limit: Limit, motif: MotifId) {
  proved require limit != :shapes or @shapes.largest_lost is not none

  @reached.add(Reached { limit, motif })
}
