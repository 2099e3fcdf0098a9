// A factor, seen as a base with any exponent at all. A Term's exponents are only fractions.
import ../formulas/formula { Formula }
import ./cancel { tidy_and_cancel_or_fail }
import ./fraction { Fraction, TooLarge, half }
import ./term { Term }

pub data Raised { base: Formula, exponent: Formula }

pub fn Raised.of(factor: Formula) -> Raised {
  (base, exponent) = match factor {
    :power(base, exponent) => (base, exponent)
    :call(:sqrt, base) => (base, half.formula())
    else => return Raised { base: factor, exponent: :number(1) }
  }

  // The root of e²ˣ is eˣ, but the root of x² isn't x.
  if base is :power(inner, rate) and (inner is :e | :pi | :number(_) or rate.has_variable()) {
    return Raised { base: inner, exponent: :product([rate, exponent]) }
  }

  Raised { base, exponent }
}

// What the other's exponent is multiplied by to give this one's. It's none unless that's a
// constant, and the bases are the same.
pub fn Raised.multiple_of(self, other: Raised) -> Formula? {
  if @base != other.base { return none }

  // Dividing the exponents would tell this too, but in a tower of powers it would take seconds.
  if tower_height(@exponent) != tower_height(other.exponent) { return none }
  ratio = tidy_and_cancel_or_fail(:quotient(@exponent, other.exponent)) catch TooLarge(_) {
    return none
  }

  if ratio.is_constant() { ratio } else { none }
}

// How many exponents that hold the variable lie one inside another.
fn tower_height(formula: Formula) -> Int {
  inside = formula.parts().map(tower_height).max() else 0
  if formula is :power(_, exponent) and exponent.has_variable() { inside + 1 } else { inside }
}

// Like multiple_of, but only if that constant is a whole number or a fraction.
pub fn Raised.fraction_of(self, other: Raised) -> Fraction? fails TooLarge {
  term = Term.of(try @multiple_of(other))
  if term.powers.is_empty() { term.coefficient } else { none }
}
