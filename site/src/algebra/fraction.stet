// Exact arithmetic for coefficients and exponents.
import ../formulas/formula { Formula, negative_of, quotient_of }

// A number would pass `largest`, or a polynomial would be too large to work with.
pub data TooLarge {}

pub data DividesByZero {}

pub const largest = 1_000_000_000

// Any two of these can be multiplied, and two such products added, without overflow.
type Part = Int where -largest <= it <= largest

// It's always in its lowest terms, with a positive bottom.
pub type Fraction { pub readonly top: Part, pub readonly bottom: Part }

pub const zero = Fraction { top: 0, bottom: 1 }
pub const one = Fraction { top: 1, bottom: 1 }
pub const half = Fraction { top: 1, bottom: 2 }

pub fn Fraction.new(top: Int, bottom: Int) -> Fraction {
  require bottom != 0

  divisor = if bottom < 0 { -top.gcd(bottom) } else { top.gcd(bottom) }
  Fraction {
    top: Part.of(top / divisor) else fail TooLarge {},
    bottom: Part.of(bottom / divisor) else fail TooLarge {},
  }
}

pub fn Fraction.plus(self, other: Fraction) -> Fraction {
  Fraction(@top * other.bottom + other.top * @bottom, @bottom * other.bottom)
}

pub fn Fraction.times(self, other: Fraction) -> Fraction {
  Fraction(@top * other.top, @bottom * other.bottom)
}

pub fn Fraction.over(self, other: Fraction) -> Fraction {
  if other.top == 0 { fail DividesByZero {} }
  Fraction(@top * other.bottom, @bottom * other.top)
}

// The largest fraction that goes into both a whole number of times.
pub fn Fraction.common_divisor(self, other: Fraction) -> Fraction {
  Fraction(@top.gcd(other.top), @bottom * other.bottom / @bottom.gcd(other.bottom))
}

pub fn Fraction.negated(self) -> Fraction { Fraction { top: -@top, bottom: @bottom } }

// Only the result has to fit, and not the power itself. Unless the base is 0, 1 or -1, a long loop
// soon fails.
pub fn Fraction.times_power(self, base: Fraction, exponent: Int) -> Fraction {
  if exponent < 0 { return @times_power(one.over(base), -exponent) }

  var product = self
  count = if @top == 0 or base.is_trivial() { min(exponent, 2 + exponent % 2) } else { exponent }
  for _ in 0..count { product = product.times(base) }
  product
}

// The powers of 0, 1 and -1 never grow.
pub fn Fraction.is_trivial(self) -> Bool { @top.abs() <= 1 and @bottom == 1 }

pub fn Fraction.lesser(self, other: Fraction) -> Fraction {
  if @top * other.bottom < other.top * @bottom { self } else { other }
}

pub fn Fraction.formula(self) -> Formula {
  size = quotient_of(:number(@top.abs()), :number(@bottom))
  if @top < 0 { negative_of(size) } else { size }
}
