// The model's own arithmetic for turns and stretches.
import ./samples { Tweak }

// Takes (x, y) to (ax + by, cx + dy).
pub data Matrix { a: F64, b: F64, c: F64, d: F64 }

pub fn stretch(x: F64, y: F64) -> Matrix { Matrix { a: x, b: 0.0, c: 0.0, d: y } }
pub fn scale(factor: F64) -> Matrix { stretch(factor, factor) }

pub fn Matrix.times(self, inner: Matrix) -> Matrix {
  Matrix {
    a: @a * inner.a + @b * inner.c,
    b: @a * inner.b + @b * inner.d,
    c: @c * inner.a + @d * inner.c,
    d: @c * inner.b + @d * inner.d,
  }
}

pub fn Matrix.long(self) -> F64 { ((@a + @d).hypot(@c - @b) + (@a - @d).hypot(@c + @b)) / 2.0 }
pub fn Matrix.short(self) -> F64 { (@a * @d - @b * @c).abs() / @long() }

// What the tweaks do, or none if a turn, scale or stretch has a range.
pub fn fixed_matrix(tweaks: [Tweak]) -> Matrix? {
  var product = scale(1.0)
  for tweak in tweaks {
    n = tweak.ranges.map(range => range.low)
    product = product.times(match tweak.verb {
      :turn => {
        (sin, cos) = (n[0].to_radians().sin(), n[0].to_radians().cos())
        Matrix { a: cos, b: -sin, c: sin, d: cos }
      }
      :scale => scale(n[0])
      :stretch => stretch(n[0], n[1])
      :mirror => stretch(-1.0, 1.0)
      :flip => stretch(1.0, -1.0)
      :move | :color | :blend | :opacity => continue
    })

    if tweak.ranges.any(range => range.low != range.high) { return none }
  }

  product
}
