// Editing one named branch never changes the random choices in another.
//
// `expand` proves that each mark comes from its sketch and seed, whatever the limits. These lemmas
// compare two marks from sketches that may differ in anything but the lines on the way to them.
import ./chance { Dice }
import ./expand { Mark }
import ./sketch { Sketch }
import ./ways { Leg }

// Whatever was picked from a range, for a place, a color or an opacity, is the same.
pub proof fn shapes_stay_put(before: Sketch, after: Sketch, start: Dice, a: Mark, b: Mark) {
  require a.comes_from(before, start), b.comes_from(after, start)
  require ways.are_alike(a.way.legs, b.way.legs)

  claim identical(a.placement, b.placement)

  ways.only_the_lines_on_the_way_matter(start, a.way.legs, b.way.legs)
}

// The ways to two marks are alike up to and including the leg `at`. If that's a choice with the
// same weights, they go on into the same alternative. If it's a repeat with the same range of
// counts, the same count is picked.
pub proof fn choices_stay_put(
  before: Sketch,
  after: Sketch,
  start: Dice,
  a: [Leg],
  b: [Leg],
  at: Size,
) {
  require ways.is_real(before, start, a), ways.is_real(after, start, b)
  require at + 1 < a.size, at + 1 < b.size, ways.are_alike(a[..at + 1], b[..at + 1])

  claim if a[at].branch.content is :choice(ours)
      and b[at].branch.content is :choice(theirs)
      and identical(ours.odds, theirs.odds) {
    any i in 0..ours.odds.size {
      identical(a[at + 1].branch, ours.branches[i])
        and identical(b[at + 1].branch, theirs.branches[i])
    }
  }

  claim if a[at].branch.content is :repeat(ours)
      and b[at].branch.content is :repeat(theirs)
      and ours.count == theirs.count {
    ours.count.pick(ways.spot(start, a[..at + 1]).own)
      == theirs.count.pick(ways.spot(start, b[..at + 1]).own)
  }

  ways.only_the_lines_on_the_way_matter(start, a[..at + 1], b[..at + 1])
  ways.each_leg_is_led_to(before, start, a, at + 1)
  ways.each_leg_is_led_to(after, start, b, at + 1)
}
