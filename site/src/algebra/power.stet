// A base with an exponent, and the ways to see a factor as one.
import ../formulas/formula { Formula }
import ./fraction { half }

// The exponent is a Fraction where there's arithmetic to do on it, and a Formula where it can be
// anything, as in eˣ.
pub data Power<Exponent> { base: Formula, exponent: Exponent }

// Sees any factor of a tidied formula as a power, with roots as fractional exponents.
pub fn as_power(factor: Formula) -> Power<Formula> {
  (base, exponent) = match factor {
    :power(base, exponent) => (base, exponent)
    :call(:sqrt, base) => (base, half.formula())
    else => return Power { base: factor, exponent: :number(1) }
  }

  // A power of a power is one power if the inner base can't be negative. So the root of 2²ˣ is 2ˣ,
  // but the root of x² isn't x. A whole exponent needs no case, since tidying has taken it inside.
  if base is :power(inner, rate) and (inner is :e | :pi | :number(_) or rate.has_variable()) {
    return Power { base: inner, exponent: :product([rate, exponent]) }
  }

  Power { base, exponent }
}

// This only opens a whole power of a sum, since a factor can come out of (x² - 1)³ but not out of
// √(x² - 1). Anything else is its own base.
pub fn as_power_of_sum(factor: Formula) -> Power<Formula> {
  if factor is :power(base, exponent) and base is :sum(_) and exponent is :number(_) {
    Power { base, exponent }
  } else {
    Power { base: factor, exponent: :number(1) }
  }
}
