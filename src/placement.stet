// Where one copy of a branch is drawn.
import ./geometry { Frame }
import ./sketch { Adjustment }

pub data Placement { frame: Frame = Frame {} }

// Applies the adjustments from left to right.
pub fn Placement.adjusted(self, adjustments: [Adjustment]) -> Placement {
  var frame = @frame
  for adjustment in adjustments {
    match adjustment {
      :move(x, y) => frame = frame.moved(x, y)
      :turn(degrees) => frame = frame.turned(degrees)
      :scale(factor) => frame = frame.stretched(factor, factor)
      :stretch(x, y) => frame = frame.stretched(x, y)
      :mirror => frame = frame.stretched(-1.0, 1.0)
      :flip => frame = frame.stretched(1.0, -1.0)
    }
  }

  Placement { frame }
}
