// What's assumed when shapes are sized before they're drawn.
import ./term { Term }

// Only the `upper_bound` decides what's too small to see. It takes every range at its largest, and
// follows each count to its end. But no bound holds for a family that might grow with no count.
//
// The other two only decide the order of work:
// - `uncounted` has the endings that a count could bring, but not the growth that it allows.
// - `reserve` is for the last half of the steps. It's uncounted too, and doesn't rely on luck. A
//   repeat with a range in its step is taken for one copy, and a family that might grow isn't given
//   its rough size.
pub type Outlook = upper_bound | uncounted | reserve

// All that sizes need to know of where a copy's family ends.
pub data Horizon {
  left: Size? = none,            // as in a term
  may_end_sooner: Bool = false,  // in any generation, whatever its size
}

pub fn Outlook.horizon(self, term: Term) -> Horizon {
  has_until = term.until is not none
  match self {
    :upper_bound => Horizon { left: term.left, may_end_sooner: has_until }
    :uncounted | :reserve => Horizon { may_end_sooner: has_until or term.left is not none }
  }
}

// The horizon of a copy that's directly inside this one, before its own branch has a say.
pub fn Horizon.passed_on(self, is_same_family: Bool) -> Horizon {
  if not is_same_family { return Horizon {} }
  left = @left else return self
  Horizon { ..self, left: left - 1 }
}

// Numbers the horizons of copies that haven't ended.
pub fn Horizon.slot(self) -> Size {
  2 * (@left else 0) + if @may_end_sooner { 1 } else { 0 }
}
