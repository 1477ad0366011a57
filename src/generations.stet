// Nothing is drawn from a later generation than a count allows.
//
// `expand` proves that the way to each mark is real. These lemmas hold such a way against each
// count on it, and so don't rely on how a term combines several.
import ./chance { Count, Dice }
import ./sketch { MotifId, Sketch }
import ./ways { Leg }

// Whether the leg `at` draws a copy of `first` with a count, and every later motif is of its
// family.
spec fn governs(sketch: Sketch, legs: [Leg], at: Int, first: MotifId, count: Count) -> Bool {
  0 <= at < legs.size
    and legs[at].branch.content is :motif(id)
    and id == first
    and legs[at].branch.ends.count == count
    and every i in at..legs.size {
      if legs[i].branch.content is :motif(other) { ways.are_family(sketch, other, first) }
    }
}

// The leg `last` draws a copy that the count at the leg `at` governs. If that's one copy too many,
// the way can only go on into its motif's ending.
pub proof fn a_later_generation_only_draws_its_ending(
  sketch: Sketch,
  start: Dice,
  legs: [Leg],
  at: Size,
  last: Size,
  first: MotifId,
  count: Count,
) {
  require ways.is_real(sketch, start, legs), last + 1 < legs.size
  require governs(sketch, legs[..last + 1], at, first, count)
  require legs[at..last + 1].count(ways.is_call) > count.pick(ways.spot(start, legs[..at + 1]).own)

  claim if legs[last].branch.content is :motif(id) {
    ways.is_ending(sketch, id, legs[last + 1].branch)
  }

  each_copy_uses_a_generation(sketch, start, legs[..last + 1], at, first, count)
  ways.each_leg_is_led_to(sketch, start, legs, last + 1)
}

proof fn each_copy_uses_a_generation(
  sketch: Sketch,
  start: Dice,
  legs: [Leg],
  at: Size,
  first: MotifId,
  count: Count,
) {
  require governs(sketch, legs, at, first, count)

  claim ways.are_family(sketch, ways.motif(legs), first)
  claim ways.governing(sketch, start, legs).left is some(left)
    and left <= max(
      0,
      count.pick(ways.spot(start, legs[..at + 1]).own) + 1 - legs[at..].count(ways.is_call),
    )

  if at < legs.size - 1 {
    each_copy_uses_a_generation(sketch, start, legs[..legs.size - 1], at, first, count)
  }
}
