// Random choices that stay put.
//
// There's no stream of numbers that one branch could use up ahead of another. Each choice is a hash
// of the seed and of the path that leads to it: the names of branches, and the numbers of copies.
// Changing any hash here would change every drawing that students have made.
import fnv
import splitmix

// One step along a path.
pub type Tag { hash: u64 }

pub fn Tag.new(text: Str) -> Tag { Tag { hash: fnv.hash_64(text) } }

// Tags things that have no name, by counting each kind apart from the others.
pub type Tagger { counts: Map<Text, Int> }

pub fn Tagger.new() -> Tagger { Tagger { counts: Map() } }

pub fn Tagger.next(edit self, kind: Str) -> Tag {
  edit count = @counts.get_or_insert(kind, 0)
  count += 1
  Tag("{kind}#{count}")  // No name has a `#`.
}

// The seed, and a path so far. Rolling doesn't change it.
pub type Dice { state: u64 }

pub fn Dice.new(seed: Int) -> Dice { Dice { state: 0 }.for_copy(seed) }

fn Dice.mixed(self, step: u64) -> Dice {
  Dice { state: splitmix.mix(splitmix.mix(@state +% splitmix.increment) ^ step) }
}

pub fn Dice.for_tag(self, tag: Tag) -> Dice { @mixed(tag.hash) }
pub fn Dice.for_copy(self, number: Int) -> Dice { @mixed(u64.wrap(number)) }

// A number above 0 and below 1.
pub fn Dice.roll(self) -> F64 { (F64(@state >> 12) + 0.5) / F64(1 << 52) }

// A number that's written as it is, or as a range from which each copy takes its own.
pub data Amount { low: F64, high: F64, tag: Tag }

pub fn Amount.pick(self, dice: Dice) -> F64 {
  if @low == @high { @low } else { @low + (@high - @low) * dice.for_tag(@tag).roll() }
}

pub fn Amount.largest_magnitude(self) -> F64 { max(@low.abs(), @high.abs()) }

pub fn Amount.smallest_magnitude(self) -> F64 {
  if @low <= 0.0 <= @high { 0.0 } else { min(@low.abs(), @high.abs()) }
}

// The same for a whole number. The range includes both of its ends.
pub data Count { low: Size, high: Size } where low <= high

pub fn Count.pick(self, dice: Dice) -> Size {
  claim @low <= result <= @high

  choices = u64(@high - @low + 1)
  @low + Int(dice.for_tag(count_tag).state % choices)
}

const count_tag = Tag("#count")

// One of a choice's alternatives. With a weight of 0 it's switched off.
pub data Odds { tag: Tag, weight: F64 }

// Returns the position of the alternative that's chosen.
//
// Sharing one roll out among the weights would shift every boundary whenever one weight changed.
// So each alternative runs a race on its own dice, and the earliest finish wins.
pub fn choose(alternatives: [Odds], dice: Dice) -> Size {
  require alternatives.size > 0

  claim result < alternatives.size
  claim if alternatives.any(odds => odds.weight > 0.0) { alternatives[result].weight > 0.0 }

  alternatives.find_min_by(odds => finish(odds, dice)) else panic("there's an alternative")
}

// The times are exponential, which makes each chance of winning proportional to its weight. Those
// that are switched off come after all the others.
fn finish(odds: Odds, dice: Dice) -> (Bool, u64) {
  time = -dice.for_tag(odds.tag).for_tag(race_tag).roll().ln() / odds.weight
  (not odds.weight > 0.0, time.ordered_bits())
}

const race_tag = Tag("#race")

// Editing one alternative can move a choice to it or away from it, but never between two others.
pub proof fn an_edit_leaves_other_alternatives_alone(
  before: [Odds],
  after: [Odds],
  edited: Int,
  dice: Dice,
) {
  require before.size == after.size, before.size > 0
  require every i in 0..before.size { i == edited or identical(before[i], after[i]) }

  claim choose(before, dice) == choose(after, dice)
    or choose(before, dice) == edited
    or choose(after, dice) == edited
}
