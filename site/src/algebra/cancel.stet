// Makes an answer's last line from the line above it. The passes run in this order:
//
// 1. Tidying (tidy.stet) does the arithmetic, joins equal factors and collects like terms.
// 2. Canceling takes out what a fraction still has on both sides of its bar, innermost first. It
//    joins the powers of one base, and then tries the ways in `canceled_pair` on pairs of factors.
// 3. If anything was canceled, both run again, for as long as the formula gets shorter.
//
// No step changes a value, or takes one away.
import ../formulas/formula { Formula, negative_of, plain_product, sum_of }
import ../formulas/order { canonical }
import ./common_factor { without_a_factor }
import ./common_number { without_a_number }
import ./fraction { DividesByZero, Fraction, TooLarge }
import ./power { Power, as_power }
import ./roots { root_over }
import ./term { Term }
import ./tidy { tidy_or_fail }

// A formula that divides by zero, or already has a number over a billion, is left as it is.
pub fn tidy_and_cancel_or_keep(formula: Formula) -> Formula {
  tidy_and_cancel_or_fail(formula) catch TooLarge(_) | DividesByZero(_) { formula }
}

fn tidy_and_cancel_or_fail(formula: Formula) -> Formula fails TooLarge | DividesByZero {
  tidied = tidy_or_fail(formula)
  var best = canceled(tidied)
  if best == tidied { return best }

  // Canceling can show like terms, and collecting them can make a new fraction.
  loop {
    next = canceled(tidy_or_fail(best))
    if next.size() >= best.size() { return next }
    best = next
  }
}

// This ends because each step takes something off both sides of a bar, and none puts it back: a
// number gets smaller, two powers become one, or a degree drops. A root is only rewritten so that
// the same step can cancel a power against it. None of this is proved, but the sweeps in
// last_line.tests would hang if it were false for their formulas.
fn canceled(formula: Formula) -> Formula {
  if one_step_on(formula) is some(next) { canceled(next) } else { formula }
}

fn one_step_on(formula: Formula) -> Formula? {
  inside = formula.map_parts(canceled)
  if inside != formula {
    return if inside is :sum(terms) { canonical(sum_of(terms)) } else { Term.of(inside).formula() }
  }

  :quotient(top, bottom) = formula else return none
  (above, below) = (top.factors(), bottom.factors())
  Term.of(try (with_powers_joined(above, below) else with_a_pair_canceled(above, below))).formula()
}

// A pair stays as it is if canceling it would take too large a number or degree, or if it shows
// a zero below a bar.
fn with_a_pair_canceled(above: [Formula], below: [Formula]) -> Formula? {
  for i, a in above {
    for j, b in below {
      ratio = canceled_pair(a, b) catch TooLarge(_) | DividesByZero(_) { none } else continue
      return fraction(above[..i] + above[i + 1..], below[..j] + below[j + 1..], ratio)
    }
  }

  none
}

// This is a/b with something canceled, if anything can be.
fn canceled_pair(a: Formula, b: Formula) -> Formula? {
  without_a_number(a, b)
    else without_a_factor(a, b, fraction_of)
    else sum_or_root_over(a, b)
    else sum_or_root_over(b, a).map(it => Formula.quotient(:number(1), it))
}

// These two ways need the sum or the root to be above the bar, so a pair is tried both ways up.
fn sum_or_root_over(a: Formula, b: Formula) -> Formula? {
  term_by_term(a, b) else root_over(a, b, fraction_of)
}

// Divides each term of a sum by a power, if each has one that can be joined to it. Where one of
// those is like the x^π in (x^π + x²)/x, no polynomial shows that.
fn term_by_term(sum: Formula, divisor: Formula) -> Formula? {
  :sum(terms) = sum else return none
  if divisor == :number(1) { return none }

  power = as_power(divisor)
  var is_irrational = false
  for term in terms {
    above = Term.of(term).powers.filter(it => it.exponent.top > 0)
    (exponents, _) = multiples_and_others(Term { powers: above }.formula().factors(), power)
    if exponents.is_empty() { return none }
    if exponents.any(exponent => fraction_of(Power { ..power, exponent }, power) is none) {
      is_irrational = true
    }
  }

  if not is_irrational { return none }
  canonical(sum_of(terms.map(term => Term.of(:quotient(term, copy divisor)).formula())))
}

fn fraction(above: [Formula], below: [Formula], factor: Formula) -> Formula {
  :quotient(plain_product(above + [factor]), plain_product(below))
}

// Joins all the powers of one base whose exponents are constant multiples of each other.
fn with_powers_joined(above: [Formula], below: [Formula]) -> Formula? {
  for power in below.map(as_power) {
    (tops, other_tops) = multiples_and_others(above, power)
    if tops.is_empty() { continue }

    (bottoms, other_bottoms) = multiples_and_others(below, power)
    exponent = tidy_or_fail(:sum(tops + bottoms.map(negative_of)))
    return fraction(other_tops, other_bottoms, written_like(power, exponent))
  }

  none
}

// The power's base with this exponent. What's left of eˣ/e²ˣ is written as 1/eˣ, and not as e⁻ˣ.
fn written_like(power: Power<Formula>, exponent: Formula) -> Formula {
  share = fraction_of(Power { ..power, exponent }, power) else return :power(power.base, exponent)
  is_below = share.top < 0 and not power.exponent.factors().has(:minus)
  size = if is_below { share.negated() } else { share }
  left = Formula.power(power.base, tidy_or_fail(:product([size.formula(), power.exponent])))
  if is_below { :quotient(:number(1), left) } else { left }
}

// The exponents of the factors that can be joined to the power, and the factors that can't.
fn multiples_and_others(
  factors: [Formula],
  power: Power<Formula>,
) -> (List<Formula>, List<Formula>) {
  var exponents = List<Formula>(), others = List<Formula>()
  for factor in factors {
    candidate = as_power(factor)
    if factor != :number(1) and multiple_of(candidate, power) is not none {
      exponents.push(candidate.exponent)
    } else {
      others.push(factor)
    }
  }

  (exponents, others)
}

// What the other's exponent is multiplied by to give the power's. It's none unless that's a
// constant, and the bases are the same.
fn multiple_of(power: Power<Formula>, other: Power<Formula>) -> Formula? {
  if power.base != other.base { return none }

  // Dividing the exponents would tell this too, but in a tower of powers it would take seconds.
  if tower_height(power.exponent) != tower_height(other.exponent) { return none }

  // Here the passes start again, on just the two exponents.
  quotient = Formula.quotient(power.exponent, other.exponent)
  ratio = tidy_and_cancel_or_fail(quotient) catch TooLarge(_) | DividesByZero(_) { return none }
  if ratio.is_constant() { ratio } else { none }
}

// How many exponents that hold the variable lie one inside another.
fn tower_height(formula: Formula) -> Int {
  inside = formula.parts().map(tower_height).max() else 0
  if formula is :power(_, exponent) and exponent.has_variable() { inside + 1 } else { inside }
}

// Like multiple_of, but only if that constant is a whole number or a fraction.
fn fraction_of(power: Power<Formula>, other: Power<Formula>) -> Fraction? {
  term = Term.of(try multiple_of(power, other))
  if term.powers.is_empty() { term.coefficient } else { none }
}
