// The way from the page down to a shape, and what it decides. Only proofs use this.
//
// `spot` works out every random choice on a way. It isn't given the sketch, the limits or anything
// that was drawn earlier, so it can't depend on them.
import ./chance { Dice }
import ./placement { Placement }
import ./sketch { Branch, MotifId, Repeat, Sketch, page }
import ./term { Term }

// A branch that a way goes into, and if it's a repeat, which copy of it.
pub data Leg { branch: Branch, copy_number: Size }

pub spec data Way { sketch: Sketch, start: Dice, legs: List<Leg> }

// Where a way ends. Its last branch has `own` dice for its adjustments, is in a `scope`, and passes
// `dice` on to the branches inside it.
pub data Spot { placement: Placement, own: Dice, scope: Dice, dice: Dice }

pub spec fn spot(start: Dice, legs: [Leg]) -> Spot {
  leg = legs.last()
    else return Spot { placement: Placement {}, own: start, scope: start, dice: start }
  around = spot(start, legs[..legs.size - 1])
  own = around.dice.for_tag(leg.branch.tag)
  placement = around.placement.adjusted(leg.branch.adjustments, own)
  scope = if leg.branch.name is not none or is_call(leg) { own } else { around.dice }
  :repeat(repeat) = leg.branch.content else return Spot { placement, own, scope, dice: scope }
  Spot {
    placement: stepped(placement, repeat, own, leg.copy_number),
    own,
    scope,
    dice: scope.for_copy(if repeat.is_alike { 0 } else { leg.copy_number }),
  }
}

pub spec fn stepped(first: Placement, repeat: Repeat, own: Dice, count: Size) -> Placement {
  if count == 0 { return first }
  dice = own.for_copy(if repeat.is_alike { 0 } else { count - 1 })
  stepped(first, repeat, own, count - 1).adjusted(repeat.step, dice)
}

pub spec fn is_call(leg: Leg) -> Bool { leg.branch.content is :motif(_) }

// The innermost motif.
pub spec fn motif(legs: [Leg]) -> MotifId {
  leg = legs.last() else return page
  if leg.branch.content is :motif(id) { id } else { motif(legs[..legs.size - 1]) }
}

pub spec fn are_family(sketch: Sketch, a: MotifId, b: MotifId) -> Bool {
  sketch.families.get(a) == sketch.families.get(b)
}

// The term of the innermost motif copy. Unlike a spot, it only decides where the way can go on.
pub spec fn governing(sketch: Sketch, start: Dice, legs: [Leg]) -> Term {
  leg = legs.last() else return Term {}
  before = legs[..legs.size - 1]
  around = governing(sketch, start, before)
  :motif(id) = leg.branch.content else return around
  is_family = are_family(sketch, id, motif(before))
  if is_family and around.has_ended() { return around }
  here = spot(start, legs)
  around.passed_on(is_family).with_ends(leg.branch.ends, here.own, here.placement.frame)
}

// Whether a way can go on into `next`. It has to be written there, and chance and the ends around
// it have to allow it.
pub spec fn leads_to(sketch: Sketch, start: Dice, legs: [Leg], next: Branch) -> Bool {
  leg = legs.last() else return is_in_motif(sketch, page, next)
  here = spot(start, legs)
  match leg.branch.content {
    :shape(_) => false
    :motif(id) if governing(sketch, start, legs).has_ended() => is_ending(sketch, id, next)
    :motif(id) => is_in_motif(sketch, id, next)
    :group(branches) => is_among(branches, next)
    :repeat(repeat) =>
      leg.copy_number < repeat.count.pick(here.own) and is_among(repeat.branches, next)
    :choice(choice) => identical(next, choice.branches[chance.choose(choice.odds, here.dice)])
  }
}

pub spec fn is_among(branches: [Branch], branch: Branch) -> Bool {
  any each in branches { identical(each, branch) }
}

pub spec fn is_in_motif(sketch: Sketch, id: MotifId, branch: Branch) -> Bool {
  id < sketch.motifs.size and is_among(sketch.motifs[id].branches, branch)
}

pub spec fn is_ending(sketch: Sketch, id: MotifId, branch: Branch) -> Bool {
  id < sketch.motifs.size and sketch.motifs[id].ending is some(ending) and identical(ending, branch)
}

pub spec fn is_real(sketch: Sketch, start: Dice, legs: [Leg]) -> Bool {
  leg = legs.last() else return true
  before = legs[..legs.size - 1]
  is_real(sketch, start, before) and leads_to(sketch, start, before, leg.branch)
}

pub proof fn each_leg_is_led_to(sketch: Sketch, start: Dice, legs: [Leg], at: Int) {
  require is_real(sketch, start, legs), 0 <= at < legs.size

  claim leads_to(sketch, start, legs[..at], legs[at].branch)

  if at < legs.size - 1 { each_leg_is_led_to(sketch, start, legs[..legs.size - 1], at) }
}

// Whether two branches have the same tag and adjustments, whatever is in their braces or motifs,
// and whatever counts and `until`s they have.
pub spec fn is_same_line(a: Branch, b: Branch) -> Bool {
  a.tag == b.tag
    and (a.name is none) == (b.name is none)
    and identical(a.adjustments, b.adjustments)
    and match a.content {
      :motif(_) => b.content is :motif(_)
      :repeat(ours) => b.content is :repeat(theirs)
        and ours.is_alike == theirs.is_alike
        and identical(ours.step, theirs.step)
      :shape(_) | :group(_) | :choice(_) => b.content is :shape(_) | :group(_) | :choice(_)
    }
}

pub spec fn are_alike(a: [Leg], b: [Leg]) -> Bool {
  a.size == b.size and every i in 0..a.size {
    is_same_line(a[i].branch, b[i].branch) and a[i].copy_number == b[i].copy_number
  }
}

pub proof fn only_the_lines_on_the_way_matter(start: Dice, a: [Leg], b: [Leg]) {
  require are_alike(a, b)

  claim identical(spot(start, a), spot(start, b))

  if a.size > 0 {
    only_the_lines_on_the_way_matter(start, a[..a.size - 1], b[..b.size - 1])
  }
}
