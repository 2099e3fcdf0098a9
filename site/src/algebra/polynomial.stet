// Finds the greatest common factor of two polynomials, in any number of unknowns.
import big { Division, Integer }
import ./fraction { TooLarge }

// Each key has an exponent for every unknown. No coefficient is zero.
pub type Polynomial = Map<List<Int>, Integer>

// Two polynomials or formulas, as `factor` times `first`, and `factor` times `second`.
pub data Factored<T> { factor: T, first: T, second: T }

// No search for a common factor goes beyond this, since the work would be felt while typing.
pub const max_degree = 100

// Longer numbers would be felt while typing. Only high powers of several unknowns lead to them.
const max_bits = 20_000

// This is the heuristic method of Char, Geddes and Gonnet. Give the last unknown a large value, and
// the common factor of what's left has the true factor's coefficients as its digits in that base.
// An unlucky value gives something that doesn't divide both, and then another is tried.
pub fn factored(a: Polynomial, b: Polynomial) -> Factored<Polynomial> {
  require not b.is_empty()

  unknowns = b.keys()[0].size
  var base = Integer.from_int(1).shl(min(height(a), height(b)) + 8).add_int(1)
  loop {
    guess = if a.is_empty() or unknowns == 0 {
      b
    } else {
      (first, second) = (with_last_at(a, base), with_last_at(b, base))
      digits_of(if second.is_empty() { first } else { factored(first, second).factor }, base)
    }

    factor = with_content(guess, content(a.values() + b.values()))
    if divided(a, factor) is some(first) and divided(b, factor) is some(second) {
      return Factored { factor, first, second }
    }

    base = base.mul_int(7919).add_int(2)
  }
}

// How many bits the largest coefficient has.
fn height(polynomial: Polynomial) -> Int {
  polynomial.values().map(it => it.magnitude.bit_length()).max() else 0
}

fn content(coefficients: [Integer]) -> Integer {
  var divisor = big.Nat.zero()
  for coefficient in coefficients { divisor = divisor.gcd(coefficient.magnitude) }
  divisor.to_integer()
}

// The multiple of the polynomial that begins with a positive term, and whose coefficients have this
// greatest common divisor.
fn with_content(polynomial: Polynomial, wanted: Integer) -> Polynomial {
  lead = polynomial.keys().max() else return polynomial
  present = content(polynomial.values()).mul_int(polynomial[lead].sign())
  Map.of(polynomial.keys(), key => (key, division(polynomial[key], present).quotient.mul(wanted)))
}

fn with_last_at(polynomial: Polynomial, value: Integer) -> Polynomial {
  var result = Polynomial()
  for key, coefficient in polynomial {
    exponent = key[key.size - 1]
    if exponent * value.magnitude.bit_length() > max_bits { fail TooLarge {} }
    add_term(edit result, key[..key.size - 1], coefficient.mul(value.pow(exponent)))
  }

  result
}

// This undoes with_last_at. The digits are as near zero as they can be, so some are negative.
fn digits_of(polynomial: Polynomial, base: Integer) -> Polynomial {
  var result = Polynomial()
  half = base.shr(1)
  for key, coefficient in polynomial {
    var left = copy coefficient, exponent = 0
    while not left.is_zero() {
      Division { quotient, remainder } = division(left.add(half), base)
      add_term(edit result, copy key + [exponent], remainder.sub(half))
      left = quotient
      exponent += 1
    }
  }

  result
}

// This is none if there's a remainder.
fn divided(polynomial: Polynomial, divisor: Polynomial) -> Polynomial? {
  lead = try divisor.keys().max()
  var left = copy polynomial, result = Polynomial()
  while left.keys().max() is some(top) {
    shift = List.filled_by(top.size, i => top[i] - lead[i])
    Division { quotient, remainder } = division(left[top], divisor[lead])
    if shift.any(it => it < 0) or not remainder.is_zero() { return none }

    for key, coefficient in divisor {
      shifted = List.filled_by(key.size, i => key[i] + shift[i])
      add_term(edit left, shifted, coefficient.mul(quotient).neg())
    }

    result[shift] = quotient
  }

  result
}

fn add_term(edit polynomial: Polynomial, key: [Int], coefficient: Integer) {
  total = polynomial.get(key)?.add(coefficient) else coefficient
  if total.is_zero() { polynomial.swap_remove(key) } else { polynomial[key] = total }
}

fn division(a: Integer, b: Integer) -> Division {
  a.div_rem_floor(b) else panic("a coefficient is never zero")
}
