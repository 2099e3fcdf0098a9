// Cancels a root against a factor on the other side of a bar, where no sign can be lost. A power
// that's too large to multiply out, such as (3x)¹⁹, is treated like a root.
import ../formulas/formula { Formula }
import ./common_factor { Comparison, shared_polynomial, without_a_factor }
import ./fraction { Fraction }
import ./polynomial { Factored }
import ./power { Power, as_power, as_power_of_sum }
import ./term { Term }

// This is root/other with something canceled, if anything can be.
pub fn root_over(root: Formula, other: Formula, take compare: Comparison) -> Formula? {
  Power { base, exponent } = as_power(root)
  Term { coefficient: index, powers } = Term.of(exponent)
  if not powers.is_empty() { return none }

  power = Power { base, exponent: index }
  if base is not :sum(_) and with_a_power_outside(power, Term.of(other)) is some(rewritten) {
    return Formula.quotient(rewritten, other)
  }

  if index.bottom == 1 { return none }
  if base is :sum(_) and in_terms_of(base, other, compare) is some(multiple) {
    return Formula.quotient(root, multiple)
  }

  whole_part_over(power, other, compare)
}

// (x² - 1)^(3/2) is (x² - 1)√(x² - 1), and the first of those can cancel.
fn whole_part_over(root: Power<Fraction>, other: Formula, take compare: Comparison) -> Formula? {
  Power { base, exponent } = root
  if exponent.top < exponent.bottom { return none }

  whole = Formula.power(base, :number(exponent.top / exponent.bottom))
  ratio = if base is :sum(_) {
    try without_a_factor(whole, other, compare)
  } else {
    (top, bottom) = (Term.in_full(whole), Term.of(other))
    if not top.shared_with(bottom).powers.any(it => it.exponent.top > 0) { return none }
    top.over(bottom).formula()
  }

  left = Fraction(exponent.top % exponent.bottom, exponent.bottom)
  Formula.product([ratio, :power(base, left.formula())])
}

// Writes x² - 1 as (x + 1)(x - 1), to go with √(x + 1). Only all that's under a root can cancel,
// since √(x² - 1) has values where √(x + 1) has none.
fn in_terms_of(radicand: Formula, other: Formula, take compare: Comparison) -> Formula? {
  Power { base: sum, exponent } = as_power_of_sum(other)
  if sum is not :sum(_) { return none }
  Factored { first, second, .. } = try shared_polynomial(sum, radicand, compare)
  if not Term.of(second).powers.is_empty() { return none }
  Formula.power(:quotient(:product([radicand, first]), second), exponent)
}

// Rewrites a root of c·uⁿ with a whole power of u outside it, if the other term has a power of u.
fn with_a_power_outside(root: Power<Fraction>, other: Term) -> Formula? {
  inside = Term.of(root.base)
  [Power { base: u, exponent: degree }] = inside.powers else return none
  if u == root.base or degree.bottom != 1 or degree.top < 1 { return none }
  available = other.exponent_of(u)
  if available.top <= 0 { return none }

  // √(2x) is 2x/√(2x).
  (n, index) = (Int(degree.top), root.exponent)
  copies = min(available.top / (available.bottom * n), index.top.ceil_div(index.bottom))
  if copies > 0 {
    rest = Power { ..root, exponent: index.plus(Fraction(-copies, 1)) }
    return inside.raised(copies).times(Term { powers: [rest] }).formula()
  }

  // √(x³) is x√x, since x can't be negative there. But √(x⁶) is only x²√(x²).
  is_positive = n % 2 == 1 and inside.coefficient.top > 0
  taken = if is_positive { n / index.bottom } else { n / (2 * index.bottom) * 2 }
  if taken == 0 or index.bottom == 1 { return none }
  left = Term {
    ..inside,
    powers: [Power { base: u, exponent: Fraction(n - taken * index.bottom, 1) }],
  }.formula()

  outside = Formula.power(u, Fraction(taken * index.top, 1).formula())
  if left == :number(1) { outside } else { :product([outside, :power(left, index.formula())]) }
}
