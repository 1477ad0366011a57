// Where branches are drawn, and the dice that they're drawn with. A site can only be reached from
// the page, by entering one branch after another, so nothing else can sway its choices.
import ./chance { Dice }
import ./geometry { Frame }
import ./placement { Placement }
import ./sketch { Branch, MotifId, Repeat, Shape, Sketch, page }
import ./term { Term }
import ./ways { Leg, Spot, Way }

pub type Site {
  pub readonly motif: MotifId,  // the innermost
  pub readonly term: Term,      // of the innermost motif copy
  pub readonly depth: Size,
  pub readonly spot: Spot,
  pub readonly copy_number: Size,  // if it's inside a repeat's braces
  pub readonly way: ProofOnly<Way>,
  pub node: Size = 0,  // what holds its shapes, in the tree of what has been made
}
  claim ways.is_real(@way.sketch, @way.start, @way.legs)
  claim identical(@spot, ways.spot(@way.start, @way.legs))
  claim @motif == ways.motif(@way.legs)
  claim identical(@term, ways.governing(@way.sketch, @way.start, @way.legs))
  claim @depth == @way.legs.count(ways.is_call)
  claim if @way.legs.last() is some(leg) { leg.copy_number == @copy_number }

pub fn Site.of_page(sketch: Sketch, dice: Dice) -> Site {
  spot = Spot { placement: Placement {}, own: dice, scope: dice, dice }
  Site {
    motif: page,
    term: Term {},
    depth: 0,
    spot,
    copy_number: 0,
    way: proof_only(Way { sketch, start: dice, legs: [] }),
  }
}

pub spec fn Site.leads_to(self, branch: Branch) -> Bool {
  ways.leads_to(@way.sketch, @way.start, @way.legs, branch)
}

// Whether it's on the page, or in a motif copy, and not inside any of their branches.
pub spec fn Site.is_at_top(self) -> Bool {
  if @way.legs.last() is some(leg) { ways.is_call(leg) } else { true }
}

pub spec fn Site.is_at(self, shape: Frozen<Shape>) -> Bool {
  @way.legs.last() is some(leg) and leg.branch.content is :shape(it) and identical(it, shape)
}

pub spec fn Site.is_in(self, repeat: Frozen<Repeat>) -> Bool {
  @way.legs.last() is some(leg) and leg.branch.content is :repeat(it) and identical(it, repeat)
}

// The site inside a branch, or if it's a repeat, inside its first copy.
pub fn Site.enter(self, sketch: Sketch, branch: Branch) -> Site {
  proved require identical(sketch, @way.sketch), @leads_to(branch)

  own = @spot.dice.for_tag(branch.tag)
  placement = @spot.placement.adjusted(branch.adjustments, own)
  way: ProofOnly<Way> =
    proof_only(Way { ..@way, legs: @way.legs + [Leg { branch, copy_number: 0 }] })
  if branch.content is :motif(motif) {
    spot = Spot { placement, own, scope: own, dice: own }
    inherited = @term.passed_on(sketch.families[motif] == sketch.families[@motif])
    term = inherited.with_ends(branch.ends, own, placement.frame)
    return Site { ..self, motif, term, depth: @depth + 1, spot, copy_number: 0, way }
  }

  // Branches in braces with no name stay in the scope around them, as they do for the parser.
  scope = if branch.name is none { @spot.dice } else { own }
  dice = if branch.content is :repeat(_) { scope.for_copy(0) } else { scope }
  Site { ..self, spot: Spot { placement, own, scope, dice }, copy_number: 0, way }
}

pub fn Site.next_copy(self, repeat: Frozen<Repeat>) -> Site {
  proved require @is_in(repeat)

  next = @copy_number + 1
  (from, to) = if repeat.is_alike { (0, 0) } else { (@copy_number, next) }
  placement = @spot.placement.adjusted(repeat.step, @spot.own.for_copy(from))
  spec last = @way.legs.size - 1
  Site {
    ..self,
    spot: Spot { ..@spot, placement, dice: @spot.scope.for_copy(to) },
    copy_number: next,
    way: proof_only(
      Way { ..@way, legs: @way.legs[..last] + [Leg { ..@way.legs[last], copy_number: next }] }
    ),
  }
}

pub fn Site.frame(self) -> Frame { @spot.placement.frame }

pub fn Site.is_drawable(self) -> Bool { @frame().is_drawable() }
