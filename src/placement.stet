// Where and in what color one copy of a branch is drawn.
import ./chance { Dice }
import ./geometry { Frame }
import ./ink { Ink }
import ./sketch { Adjustment }

pub data Placement { frame: Frame = Frame {}, ink: Ink = ink.black, opacity: F64 = 1.0 }

// Applies the adjustments from left to right.
pub fn Placement.adjusted(self, adjustments: [Adjustment], dice: Dice) -> Placement {
  var frame = @frame, color = @ink, opacity = @opacity
  for adjustment in adjustments {
    match adjustment {
      :move(x, y) => frame = frame.moved(x.pick(dice), y.pick(dice))
      :turn(degrees) => frame = frame.turned(degrees.pick(dice))
      :scale(factor) => frame = frame.scaled(factor.pick(dice))
      :stretch(x, y) => frame = frame.stretched(x.pick(dice), y.pick(dice))
      :mirror => frame = frame.stretched(-1.0, 1.0)
      :flip => frame = frame.stretched(1.0, -1.0)
      :color(other) => color = other
      :blend(other, share) => color = color.blended(other, share.pick(dice))
      :opacity(share) => opacity *= share.pick(dice)
    }
  }

  Placement { frame, ink: color, opacity }
}
