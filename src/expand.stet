// Turns a sketch into the marks that it stands for.
//
// A drawing that runs into the shape limit keeps its largest shapes. The largest motif copy is
// always expanded next, so expansion can stop once that has nothing larger to offer than a shape
// that's been left out. A motif that grows waits its turn by the size that it has reached, or it
// would starve all the others. The marks are put in source order afterward.
//
// A range in a repeat's step can make every copy of a motif seem the largest. So the last half of
// the steps are a reserve, in which the order of work doesn't rely on that.
import ./blame
import ./chance { Dice }
import ./foresight { Foresight }
import ./job { Job }
import ./keeper { Entry, Keeper, Rank, rank }
import ./layers { Node, Span }
import ./limits { Limit, Limits, Reached }
import ./order { WorkOrder }
import ./placement { Placement }
import ./site { Site }
import ./sketch { Branch, MotifId, Repeat, Shape, Sketch }
import ./ways { Way }

// One shape on the page. It's `depth` motif copies down, and the innermost is a copy of `motif`.
pub data Mark {
  shape: Frozen<Shape>,
  placement: Placement,
  motif: MotifId,
  depth: Size,
  way: ProofOnly<Way>,
}

// Whether the sketch and the seed lead to this mark, just as it is.
pub spec fn Mark.comes_from(self, sketch: Sketch, start: Dice) -> Bool {
  legs = @way.legs
  ways.is_real(sketch, start, legs)
    and legs.last() is some(leg)
    and leg.branch.content is :shape(shape)
    and identical(shape, @shape)
    and identical(@placement, ways.spot(start, legs).placement)
    and @motif == ways.motif(legs)
    and @depth == legs.count(ways.is_call)
}

pub data Drawing {
  marks: List<Mark>,               // from the bottom to the top
  copies: List<(Instance, Span)>,  // each copy that was expanded, and the marks inside it
  tallies: List<Tally>,            // for each branch
  reached: Set<Reached>,
}

// What became of a branch. Each time that expansion comes to it is counted under one of these.
pub data Tally {
  drawn: Int = 0,
  ended: Int = 0,
  shrank_away: Int = 0,  // a repeat whose last copies were too small
  too_small: Int = 0,
  shapeless: Int = 0,
  cut_short: Int = 0,  // a repeat that a limit kept from finishing
  cut_off: Int = 0,
}

spec fn Tally.is_uncut(self) -> Bool { @cut_short == 0 and @cut_off == 0 }

// One copy of a motif, and its node in the tree of what has been made.
pub data Instance { motif: MotifId, depth: Size, node: Size }

// A job, ranked by the largest shape that it could draw. Its `priority` is the same, until the
// reserve begins. The box keeps the heap quick to reorder.
data Waiting { rank: Rank, priority: Rank, node: Size, job: Box<Job> }

data Found { branch_id: Size, mark: Mark }

// Where a limit was reached: at the largest shape that was left out, or in the node that was being
// expanded. For the depth, it's in the copy there that would have gone `deeper`.
data Stop { limit: Limit, node: Size, deeper: MotifId? }

type Expansion {
  sketch: ProofOnly<Sketch>,
  start: Dice,
  limits: Limits,
  foresight: Foresight,
  order: WorkOrder,
  tallies: List<Tally>,
  steps_left: Int,
  steps_in_turn: Int = 0,  // since something was last taken from `waiting`
  shapes: Keeper<Found>,   // numbered by their nodes
  nodes: List<Node> = [Node { parent: 0, is_shape: false }],
  copies: List<Instance> = [],
  waiting: Heap<Waiting> = Heap(),
  stops: Set<Stop> = Set(),
  is_out_of_steps: Bool = false,
}
  claim @steps_left >= 0
  claim @shapes.room == @limits.shapes
  claim every each in @stops {
    if each.limit == :shapes { @shapes.largest_lost is not none }
  }
  claim if @is_out_of_steps { @is_at_a_limit() }
  claim @is_at_a_limit() or every tally in @tallies { tally.is_uncut() }
  claim every entry in @shapes.kept() { entry.item.mark.depth <= @limits.depth }
  claim every entry in @shapes.kept() { entry.item.mark.comes_from(@sketch, @start) }
  claim every next in @waiting.items() { fits(next.job.value, @sketch, @start, @limits) }

// The shape limit is reported last, once it's known which lost shape is the largest.
spec fn Expansion.is_at_a_limit(self) -> Bool {
  @stops.size > 0 or @shapes.largest_lost is not none
}

spec fn is_within(site: Site, sketch: Sketch, start: Dice, limits: Limits) -> Bool {
  identical(site.way.sketch, sketch) and site.way.start == start and site.depth <= limits.depth
}

spec fn fits(job: Job, sketch: Sketch, start: Dice, limits: Limits) -> Bool {
  is_within(job.site, sketch, start, limits) and job.site.is_drawable() and match job.work {
    :motif_copy => job.site.is_at_top()
    :rest_of(repeat) => job.site.is_in(repeat)
  }
}

spec fn Expansion.has(self, site: Site) -> Bool { is_within(site, @sketch, @start, @limits) }

// Expansion ends because this runs down: nothing is queued without taking a step.
spec fn Expansion.work_left(self) -> Int { @steps_left + @waiting.size }

pub fn expand(sketch: Sketch, seed: Int, limits: Limits) -> Drawing {
  claim terminates
  claim result.marks.size <= limits.shapes
  claim every mark in result.marks { mark.depth <= limits.depth }
  claim every mark in result.marks { mark.comes_from(sketch, Dice(seed)) }

  // The outline never shows a cut that no warning explains.
  claim result.reached.size > 0 or every tally in result.tallies { tally.is_uncut() }

  // The shape limit is only blamed when the drawing is full.
  claim every each in result.reached {
    if each.limit == :shapes { result.marks.size == limits.shapes }
  }

  tallies = List.filled(sketch.branch_count, Tally {})
  shapes = Keeper<Found>(limits.shapes)
  var expansion = Expansion {
    sketch: proof_only(sketch),
    start: Dice(seed),
    limits,
    foresight: Foresight(sketch, limits),
    order: WorkOrder(sketch, limits),
    tallies,
    steps_left: limits.steps,
    shapes,
  }

  expansion.run(sketch)
  spans = layers.spans(expansion.nodes)
  reached = name_motifs(expansion.stops.keys(), expansion.nodes, sketch)
  var kept = expansion.shapes.into_kept()
  kept.sort_by_int(entry => spans[entry.number].start)
  Drawing {
    marks: kept.map(entry => entry.item.mark),
    copies: expansion.copies.map(instance => (instance, spans[instance.node])),
    tallies: expansion.tallies,
    reached,
  }
}

fn name_motifs(stops: [Stop], take nodes: List<Node>, sketch: Sketch) -> Set<Reached> {
  claim every each in result {
    any stop in stops { stop.limit == each.limit }
  }

  claim every stop in stops {
    any each in result { each.limit == stop.limit }
  }

  places: List<Size> = stops.map(stop => {
    if stop.deeper is none { return stop.node }
    nodes.push(Node { parent: stop.node, is_shape: false, motif: stop.deeper })
    nodes.size - 1
  })

  var reached = Set<Reached>()
  for at, motif in blame.most_copied(nodes, places, sketch.motifs.size) {
    reached.add(Reached { limit: stops[at].limit, motif })
  }

  reached
}

fn goes_first(a: Waiting, b: Waiting) -> Bool {
  if a.priority != b.priority { a.priority > b.priority } else { a.node < b.node }
}

fn Expansion.run(edit self, sketch: Sketch) {
  proved require identical(sketch, @sketch)

  claim if @is_at_a_limit() { @stops.size > 0 }

  @open(sketch, Site.of_page(sketch, @start))
  while @is_worth_going_on() and @waiting.pop(goes_first) is some(next) {
    decreases @work_left()

    @steps_in_turn = 0
    job = next.job.value
    if @shapes.has_lost(next.rank) { @give_up(job) } else { @carry_out(sketch, job) }
    if @steps_left < @limits.reserve() and not @order.is_in_reserve() { @begin_reserve(sketch) }
  }

  for next in replace(edit @waiting, Heap()).into_list() { @give_up(next.job) }
  for entry in @shapes.kept() { @tallies[entry.item.branch_id].drawn += 1 }
  if @shapes.largest_lost is some(lost) { @report(:shapes, lost.number) }
}

fn Expansion.is_worth_going_on(self) -> Bool {
  // In the reserve, any job might still have a larger shape than the first.
  not @is_out_of_steps
    and @waiting.peek() is some(next)
    and (@order.is_in_reserve() or not @shapes.has_lost(next.rank))
}

fn Expansion.begin_reserve(edit self, sketch: Sketch) {
  claim @work_left() == (old self).work_left()

  @order.begin_reserve(sketch)
  for next in take replace(edit @waiting, Heap()).into_list() { @wait(next) }
}

fn Expansion.wait(edit self, take next: Waiting) {
  proved require fits(next.job.value, @sketch, @start, @limits)

  next.priority = @order.priority_of(next.job.value, next.rank)
  @waiting.push(next, goes_first)
}

fn Expansion.carry_out(edit self, sketch: Sketch, job: Job) {
  proved require identical(sketch, @sketch), fits(job, @sketch, @start, @limits)

  claim @work_left() <= (old self).work_left()

  match job.work {
    :motif_copy => {
      edit tally = @tallies[job.branch_id]
      if job.site.term.has_ended() { tally.ended += 1 } else { tally.drawn += 1 }
      @open(sketch, job.site)
    }
    :rest_of(repeat) => @repeat(sketch, job.branch_id, repeat, job.site)
  }
}

fn Expansion.give_up(edit self, job: Job) {
  proved require @is_at_a_limit()

  match job.work {
    :motif_copy => @cut_off(job.branch_id)
    :rest_of(_) => @cut_short(job.branch_id)
  }
}

fn Expansion.open(edit self, sketch: Sketch, site: Site) {
  proved require identical(sketch, @sketch), @has(site), site.is_at_top(), site.is_drawable()

  claim @work_left() <= (old self).work_left()

  @copies.push(Instance { motif: site.motif, depth: site.depth, node: site.node })
  motif = sketch.motifs[site.motif]
  if not site.term.has_ended() { return @place_all(sketch, motif.branches, site) }
  ending = motif.ending else panic("no copy is made of a motif that ends with no ending")
  @go_into(sketch, ending, site)
}

fn Expansion.place_all(edit self, sketch: Sketch, branches: [Branch], site: Site) {
  proved require identical(sketch, @sketch),
    @has(site),
    every branch in branches { site.leads_to(branch) }

  // No steps are spent inside what's too large or too far away to draw.
  proved require site.is_drawable()

  claim @work_left() <= (old self).work_left()

  for branch in branches { @place(sketch, branch, site) }
}

fn Expansion.place(edit self, sketch: Sketch, branch: Branch, around: Site) {
  proved require identical(sketch, @sketch), @has(around), around.leads_to(branch)

  claim @work_left() <= (old self).work_left()

  if @take_step(around.node) { @go_into(sketch, branch, around) } else { @cut_off(branch.id) }
}

fn Expansion.go_into(edit self, sketch: Sketch, branch: Branch, around: Site) {
  proved require identical(sketch, @sketch), @has(around), around.leads_to(branch)

  // If it queues a motif copy, that's paid for by the branch's step.
  claim @work_left() <= (old self).work_left() + if branch.content is :motif(_) { 1 } else { 0 }

  site = around.enter(sketch, branch)

  // With no ending, no copy is made, so it can't reach a limit.
  if branch.content is :motif(motif)
      and site.term.has_ended()
      and sketch.motifs[motif].ending is none {
    @tallies[branch.id].ended += 1
    return
  }

  if not site.is_drawable() {
    @report(:range, around.node)
    return @cut_off(branch.id)
  }

  if branch.content is :group(_) | :choice(_) { @tallies[branch.id].drawn += 1 }
  match branch.content {
    :shape(shape) => @draw(branch.id, shape, site)
    :motif(_) => @enqueue(branch.id, site)
    :group(branches) => @place_all(sketch, branches, site)
    :repeat(repeat) => @repeat(sketch, branch.id, repeat, site)
    :choice(choice) =>
      @place(sketch, choice.branches[chance.choose(choice.odds, site.spot.dice)], site)
  }
}

// A repeat can be long enough to use up every step, so it doesn't go on past the end of a turn.
fn Expansion.repeat(
  edit self,
  sketch: Sketch,
  branch_id: Size,
  repeat: Frozen<Repeat>,
  first: Site,
) {
  proved require identical(sketch, @sketch), @has(first), first.is_in(repeat)

  claim @work_left() <= (old self).work_left()

  count = repeat.count.pick(first.spot.own)
  series = @foresight.of_repeat(branch_id, repeat, first)
  var site = first, unseen = 0  // how many copies are still to come before any that could be seen
  while site.copy_number < count {
    invariant @has(site) and site.is_in(repeat) and site.spot.own == first.spot.own

    // Each copy takes a step, and the first of those pays for putting the rest aside.
    invariant @work_left() + site.copy_number <= (old self).work_left() + first.copy_number

    if not site.is_drawable() {
      @report(:range, site.node)
      return @cut_short(branch_id)
    }

    left = count - site.copy_number
    unseen = @foresight.unseen(series, left, site.frame(), known: unseen - 1) else {
      if site.copy_number == 0 { return @pass_over(branch_id, series.first.size) }
      @tallies[branch_id].shrank_away += 1
      return
    }

    if site.copy_number > first.copy_number and @steps_in_turn >= @limits.turn {
      return @add_job(Job { branch_id, site, work: :rest_of(repeat) })
    }

    if not @take_step(site.node) { return @cut_short(branch_id) }
    @place_all(sketch, repeat.branches, site)
    site = site.next_copy(repeat)
  }

  @tallies[branch_id].drawn += 1
}

fn Expansion.draw(edit self, branch_id: Size, shape: Frozen<Shape>, site: Site) {
  proved require @has(site), site.is_at(shape)

  size = @limits.visible_size(shape, site.frame()) else {
    @tallies[branch_id].too_small += 1
    return
  }

  mark = Mark {
    shape,
    placement: site.spot.placement,
    motif: site.motif,
    depth: site.depth,
    way: site.way,
  }

  entry = Entry { rank: rank(size), number: @nodes.size, item: Found { branch_id, mark } }
  @nodes.push(Node { parent: site.node, is_shape: true })
  if @shapes.offer(entry) is some(lost) {
    @nodes[lost.number].is_shape = false
    @cut_off(lost.item.branch_id)
  }
}

// `site` is inside the new copy, which may be too deep.
fn Expansion.enqueue(edit self, branch_id: Size, site: Site) {
  proved require identical(site.way.sketch, @sketch), site.way.start == @start, site.is_at_top()
  proved require site.is_drawable()

  if not @foresight.shows_copy(site) { return @pass_over(branch_id, @foresight.of_copy(site).size) }
  if site.depth > @limits.depth {
    @report(:depth, site.node, deeper: site.motif)
    return @cut_off(branch_id)
  }

  @add_job(Job { branch_id, site, work: :motif_copy })
}

// The job gets a node of its own, which keeps its place in the source order.
fn Expansion.add_job(edit self, take job: Job) {
  proved require fits(job, @sketch, @start, @limits)

  upper_bound = @foresight.size_of(job, @steps_left)
  its_rank = @order.rank_of(job, upper_bound, @steps_left)
  node = @nodes.size
  @nodes.push(job.node())
  job.site.node = node
  @wait(Waiting { rank: its_rank, priority: its_rank, node, job: Box.of(job) })
}

// Returns false if there are none left.
fn Expansion.take_step(edit self, node: Size) -> Bool {
  if @steps_left > 0 {
    @steps_left -= 1
    @steps_in_turn += 1
    return true
  }

  @report(:steps, node)
  @is_out_of_steps = true
  false
}

// Counts a branch in which nothing could be seen.
fn Expansion.pass_over(edit self, branch_id: Size, largest_shape: F64) {
  edit tally = @tallies[branch_id]
  if largest_shape == 0.0 { tally.shapeless += 1 } else { tally.too_small += 1 }
}

fn Expansion.cut_off(edit self, branch_id: Size) {
  proved require @is_at_a_limit()

  @tallies[branch_id].cut_off += 1
}

fn Expansion.cut_short(edit self, branch_id: Size) {
  proved require @is_at_a_limit()

  @tallies[branch_id].cut_short += 1
}

fn Expansion.report(edit self, limit: Limit, node: Size, deeper: MotifId? = none) {
  proved require limit != :shapes or @shapes.largest_lost is not none

  @stops.add(Stop { limit, node, deeper })
}
