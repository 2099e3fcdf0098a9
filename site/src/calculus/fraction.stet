// Exact arithmetic for coefficients and exponents.
import ../formulas/formula { Formula, negative_of, quotient_of }

pub data TooLarge {}

// Any two of these can be multiplied, and two such products added, without overflow.
type Part = Int where -1_000_000_000 <= it <= 1_000_000_000

// It's always in its lowest terms, with a positive bottom.
pub type Fraction { pub readonly top: Part, pub readonly bottom: Part }

pub const zero = Fraction { top: 0, bottom: 1 }
pub const one = Fraction { top: 1, bottom: 1 }
pub const half = Fraction { top: 1, bottom: 2 }

pub fn Fraction.new(top: Int, bottom: Int) -> Fraction {
  if bottom == 0 { fail TooLarge {} }
  divisor = if bottom < 0 { -top.gcd(bottom) } else { top.gcd(bottom) }
  Fraction {
    top: Part.of(top / divisor) else fail TooLarge {},
    bottom: Part.of(bottom / divisor) else fail TooLarge {},
  }
}

pub fn Fraction.plus(self, other: Fraction) -> Fraction {
  Fraction(@top * other.bottom + other.top * @bottom, @bottom * other.bottom)
}

pub fn Fraction.times(self, other: Fraction) -> Fraction {
  Fraction(@top * other.top, @bottom * other.bottom)
}

pub fn Fraction.negated(self) -> Fraction { Fraction { top: -@top, bottom: @bottom } }

pub fn Fraction.raised(self, exponent: Int) -> Fraction fails TooLarge {
  if exponent < 0 { return Fraction(@bottom, @top).raised(-exponent) }
  if exponent == 0 { return one }
  root = @raised(exponent / 2)
  root.times(root).times(if exponent % 2 == 1 { self } else { one })
}

pub fn Fraction.lesser(self, other: Fraction) -> Fraction {
  if @top * other.bottom < other.top * @bottom { self } else { other }
}

pub fn Fraction.formula(self) -> Formula {
  size = quotient_of(:number(@top.abs()), :number(@bottom))
  if @top < 0 { negative_of(size) } else { size }
}
