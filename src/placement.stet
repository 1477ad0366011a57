// Where and in what color one copy of a branch is drawn.
import ./geometry { Frame }
import ./ink { Ink }
import ./sketch { Adjustment }

pub data Placement { frame: Frame = Frame {}, ink: Ink = ink.black, opacity: F64 = 1.0 }

// Applies the adjustments from left to right.
pub fn Placement.adjusted(self, adjustments: [Adjustment]) -> Placement {
  var frame = @frame, color = @ink, opacity = @opacity
  for adjustment in adjustments {
    match adjustment {
      :move(x, y) => frame = frame.moved(x, y)
      :turn(degrees) => frame = frame.turned(degrees)
      :scale(factor) => frame = frame.stretched(factor, factor)
      :stretch(x, y) => frame = frame.stretched(x, y)
      :mirror => frame = frame.stretched(-1.0, 1.0)
      :flip => frame = frame.stretched(1.0, -1.0)
      :color(other) => color = other
      :blend(other, share) => color = color.blended(other, share)
      :opacity(share) => opacity *= share
    }
  }

  Placement { frame, ink: color, opacity }
}
