// How much longer a motif copy's family goes on.

// It has all the counts that govern a copy, as the one that runs out first. `left` is how many
// copies that allows one inside another, including this one.
pub data Term { left: Size? = none }

pub fn Term.has_ended(self) -> Bool { @left == 0 }

// What governs a copy that's directly inside this one, before its own branch has a say.
pub fn Term.passed_on(self, is_same_family: Bool) -> Term {
  if not is_same_family { return Term {} }
  Term { ..self, left: @left.map(left => left - 1) }
}

pub fn Term.counted(self, count: Size) -> Term {
  Term { ..self, left: min(@left else count, count) }
}
