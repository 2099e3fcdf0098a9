// Finds a factor that two formulas share. They're read as polynomials in whatever powers they hold,
// such as x, √x, eˣ, sin(x) and π, so no identity is ever used. modular_factor.stet has a
// narrower test, and says why both are kept.
import big { Integer }
import ../formulas/formula { Formula, negative_of, product_of, sum_of }
import ./fraction { DividesByZero, Fraction, TooLarge, one, zero }
import ./polynomial { Factored, Polynomial, factored, max_degree }
import ./power { Power, as_power, as_power_of_sum }
import ./tidy { tidy_or_fail }

// Beyond this, the work would be felt while typing.
const max_terms = 200

// Says what fraction one power's exponent is of another's, if they have the same base. That takes
// canceling in turn, so cancel.stet hands this down.
pub type Comparison = fn(Power<Formula>, Power<Formula>) -> Fraction? fails TooLarge | DividesByZero

// The exponent of each unknown in a term. Zeros at the end are left off.
type Exponents = List<Fraction>

// Each term's coefficient, which isn't zero.
type Sum = Map<Exponents, Fraction>

// Each unknown is the first power of its kind that was read. So after e²ˣ, eˣ has the exponent 1/2.
type Unknowns { compare: Comparison, powers: List<Power<Formula>> = [] }

// This is a/b, if one is a sum or a whole power of one, and they have a factor in common.
pub fn without_a_factor(a: Formula, b: Formula, take compare: Comparison) -> Formula? {
  Power { base: top, exponent: m } = as_power_of_sum(a)
  Power { base: bottom, exponent: n } = as_power_of_sum(b)
  if top is :number(_) or bottom is :number(_) { return none }
  if top is not :sum(_) and bottom is not :sum(_) { return none }

  Factored { factor, first, second } =
    try (shared_power(top, bottom, compare) else shared_polynomial(top, bottom, compare))
  Formula.quotient(
    :product([:power(factor, m), :power(first, m)]),
    :product([:power(factor, n), :power(second, n)]),
  )
}

// A power that every term of both has as a factor. Brackets stay as they are.
fn shared_power(a: Formula, b: Formula, take compare: Comparison) -> Factored<Formula>? {
  var unknowns = Unknowns { compare }
  second = unknowns.read_terms(b.terms(), false)
  first = unknowns.read_terms(a.terms(), false)
  keys = first.keys() + second.keys()
  shared = trimmed(List.filled_by(unknowns.powers.size, i => nearest_zero(column(keys, i))))
  if shared.is_empty() { return none }

  inverse = lone_term(shared.map(it => it.negated()), one)
  Factored {
    factor: unknowns.write(lone_term(shared, one)),
    first: unknowns.write(times(first, inverse)),
    second: unknowns.write(times(second, inverse)),
  }
}

// This is zero unless they all have one sign.
fn nearest_zero(exponents: [Fraction]) -> Fraction {
  if exponents.any(it => it.top < 0) and exponents.any(it => it.top >= 0) { return zero }
  exponents.min_by(it => F64(it.top.abs()) / F64(it.bottom)) else zero
}

// The greatest factor that shows when both are multiplied out, unless it's only a number.
pub fn shared_polynomial(a: Formula, b: Formula, take compare: Comparison) -> Factored<Formula>? {
  var unknowns = Unknowns { compare }
  second = unknowns.read(b, true)
  count_in_second = unknowns.powers.size
  first = unknowns.read(a, true)
  if second.is_empty() { return none }
  if first.is_empty() {
    return Factored { factor: b, first: :number(0), second: :number(1) }
  }

  if first.keys().all(key => key.first_items(count_in_second).all(it => it == zero)) { return none }

  keys = first.keys() + second.keys()
  steps = List.filled_by(unknowns.powers.size, i => common_divisor(column(keys, i)))
  (p, q) = (Scaled.of(first, steps), Scaled.of(second, steps))
  found = factored(p.polynomial, q.polynomial)
  if found.factor.keys().all(key => key.all(it => it == 0)) { return none }

  Factored {
    factor: unknowns.write(as_sum(found.factor, steps)),
    first: product_of([unknowns.write(p.scale), unknowns.write(as_sum(found.first, steps))]),
    second: product_of([unknowns.write(q.scale), unknowns.write(as_sum(found.second, steps))]),
  }
}

// A sum, as one term times a polynomial that has whole coefficients and no negative exponents.
data Scaled { scale: Sum, polynomial: Polynomial }

// The polynomial counts each unknown's exponent in its own step.
fn Scaled.of(sum: Sum, steps: [Fraction]) -> Scaled {
  coefficient = common_divisor(sum.values())
  lows = List.filled_by(steps.size, i => {
    var low = zero
    for exponent in column(sum.keys(), i) { low = low.lesser(exponent) }
    low
  })

  var polynomial = Polynomial()
  for key, value in times(sum, lone_term(trimmed(lows.map(it => it.negated())), one)) {
    degrees = List.filled_by(steps.size, i => Int(exponent_at(key, i).over(steps[i]).top))
    if degrees.any(it => it > max_degree) { fail TooLarge {} }
    polynomial[degrees] = Integer.from_int(value.over(coefficient).top)
  }

  Scaled { scale: lone_term(trimmed(lows), coefficient), polynomial }
}

fn as_sum(polynomial: Polynomial, steps: [Fraction]) -> Sum {
  var sum = Sum()
  for degrees, coefficient in polynomial {
    key = trimmed(List.filled_by(steps.size, i => steps[i].times(Fraction(degrees[i], 1))))
    sum[key] = Fraction(coefficient.to_int() else fail TooLarge {}, 1)
  }

  sum
}

// The largest fraction that goes into each a whole number of times, or 1 if they're all zero.
fn common_divisor(fractions: [Fraction]) -> Fraction {
  var divisor = zero
  for fraction in fractions { divisor = divisor.common_divisor(fraction) }
  if divisor == zero { one } else { divisor }
}

fn Unknowns.read(edit self, formula: Formula, opens_brackets: Bool) -> Sum {
  var product = lone_term([], one)
  match formula {
    :number(value) => return lone_term([], Fraction(value, 1))
    :minus => return lone_term([], one.negated())
    :sum(terms) if opens_brackets => return @read_terms(terms, true)
    :product(factors) => for factor in factors {
      product = times(product, @read(factor, opens_brackets))
    }
    :power(:sum(terms), :number(count)) if opens_brackets => {
      if count > max_degree { fail TooLarge {} }
      inside = @read_terms(terms, true)
      for _ in 0..count { product = times(product, inside) }
    }
    :quotient(top, bottom) => {
      // With its brackets closed, what's below is one term.
      for key, value in @read(bottom, false) {
        product = lone_term(key.map(it => it.negated()), one.over(value))
      }

      product = times(product, @read(top, opens_brackets))
    }
    else => return lone_term(@exponents_of(as_power(formula)), one)
  }

  product
}

fn Unknowns.read_terms(edit self, terms: [Formula], opens_brackets: Bool) -> Sum {
  var sum = Sum()
  for term in terms {
    for key, value in @read(term, opens_brackets) { add_term(edit sum, key, value) }
  }

  sum
}

fn Unknowns.exponents_of(edit self, power: Power<Formula>) -> Exponents {
  for at, known in @powers {
    exponent = if power == known { one } else { @compare(power, known) else continue }
    return trimmed(List.filled(at, zero) + [exponent])
  }

  @powers.push(power)
  List.filled(@powers.size - 1, zero) + [one]
}

fn Unknowns.write(self, sum: Sum) -> Formula {
  // -(x + 1) can join an x + 1 beside it, where -x - 1 can't.
  if sum.size > 1 and sum.values().all(it => it.top < 0) {
    return negative_of(@write(times(sum, lone_term([], one.negated()))))
  }

  var terms = List<Formula>()
  for key, value in sum {
    powers = List.filled_by(key.size, i => Formula.power(@powers[i].base, :product([
      key[i].formula(),
      @powers[i].exponent,
    ])))
    terms.push(product_of([value.formula()] + powers))
  }

  tidy_or_fail(sum_of(terms))
}

fn times(a: Sum, b: Sum) -> Sum {
  var product = Sum()
  for p, m in a {
    for q, n in b {
      key = List.filled_by(max(p.size, q.size), i => exponent_at(p, i).plus(exponent_at(q, i)))
      add_term(edit product, trimmed(key), m.times(n))
    }
  }

  product
}

fn add_term(edit sum: Sum, key: Exponents, coefficient: Fraction) {
  total = coefficient.plus(sum.get(key) else zero)
  if total == zero { sum.swap_remove(key) } else { sum[key] = total }
  if sum.size > max_terms { fail TooLarge {} }
}

fn lone_term(key: Exponents, coefficient: Fraction) -> Sum {
  var sum = Sum()
  if coefficient != zero { sum[key] = coefficient }
  sum
}

fn column(keys: [Exponents], at: Int) -> List<Fraction> { keys.map(key => exponent_at(key, at)) }

fn exponent_at(key: Exponents, at: Int) -> Fraction { key.get(at) else zero }

fn trimmed(take key: List<Fraction>) -> Exponents {
  while key.last() == zero { key.pop() }
  key
}
