// A color that can be blended many times over. It's kept in Oklab, where equal steps look equal,
// and in floats, so that small steps aren't rounded away.
import colors { Color }

pub type Ink { lightness: F64, a: F64, b: F64 }

pub const black = Ink { lightness: 0.0, a: 0.0, b: 0.0 }

pub fn Ink.new(color: Color) -> Ink {
  (lightness, a, b) = color.to_oklab()
  Ink { lightness, a, b }
}

// A `share` of 0 leaves the ink as it is, and 1 gives `other`.
pub fn Ink.blended(self, other: Ink, share: F64) -> Ink {
  Ink {
    lightness: @lightness + (other.lightness - @lightness) * share,
    a: @a + (other.a - @a) * share,
    b: @b + (other.b - @b) * share,
  }
}

pub fn Ink.color(self) -> Color { colors.oklab(@lightness, @a, @b) }

test "a color is drawn exactly as it's written" (red: u8, green: u8, blue: u8) {
  color = colors.rgb(red, green, blue)
  expect Ink(color).color() == color
  expect black.blended(Ink(color), 1.0).color() == color
}
