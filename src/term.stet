// How much longer a motif copy's family goes on.
import ./chance { Dice }
import ./geometry { Frame }
import ./limits { is_at_least }
import ./sketch { Ends }

// Of the counts and the `until`s that govern a copy, the one of each kind that ends it first.
pub data Term {
  left: Size? = none,  // how many copies may be one inside another, including this one
  until: F64? = none,  // in pixels
}

pub fn Term.has_ended(self) -> Bool { @left == 0 }

// What governs a copy that's directly inside this one, before its own branch has a say.
pub fn Term.passed_on(self, is_same_family: Bool) -> Term {
  require not (is_same_family and @has_ended())  // An ending can't lead back to its family.

  if not is_same_family { return Term {} }
  left = @left else return self
  Term { ..self, left: left - 1 }
}

// The term of a copy that inherits this one, from a branch with these ends, dice and frame.
pub fn Term.with_ends(self, ends: Ends, dice: Dice, frame: Frame) -> Term {
  term = if ends.count is some(count) { @counted(count.pick(dice)) } else { self }
  term.with_until(ends.until).in_frame(frame)
}

fn Term.counted(self, count: Size) -> Term { Term { ..self, left: min(@left else count, count) } }

pub fn Term.with_until(self, until: F64?) -> Term {
  pixels = until else return self
  Term { ..self, until: max(@until else pixels, pixels) }
}

// Ends the copy if its unit is too short in that frame.
fn Term.in_frame(self, frame: Frame) -> Term {
  pixels = @until else return self
  unit = frame.magnification()
  if unit.is_nan() or is_at_least(unit, pixels) { self } else { @counted(0) }
}
