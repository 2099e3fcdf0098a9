// Does a formula's arithmetic, joins its equal factors and collects its like terms, by algebra
// alone. It doesn't look inside sums or roots for more to cancel, which is cancel.stet's job.
import ../formulas/formula { Formula, sum_of }
import ../formulas/order { canonical }
import ./fraction { DividesByZero, Fraction, TooLarge, one, zero }
import ./power { Power }
import ./term { Term, addends }

// Multiplying out more terms than this would hardly ever shorten an answer.
const max_expanded_terms = 16

// A formula that divides by zero, or already has a number over a billion, is left as it is.
pub fn tidy_or_keep(formula: Formula) -> Formula {
  tidy_or_fail(formula) catch TooLarge(_) | DividesByZero(_) { formula }
}

pub fn tidy_or_fail(formula: Formula) -> Formula fails TooLarge | DividesByZero {
  match formula {
    :sum(parts) => simplified_sum(parts, Term {})
    :quotient(:sum(parts), bottom) => simplified_sum(parts, Term.of(tidy_or_fail(bottom)))
    :call(:ln, :e) => :number(1)
    :product(_) | :quotient(_, _) => Term.of(formula.map_parts(simplified_factor)).formula()
    else => Term.of(formula.map_parts(tidy_or_fail)).formula()
  }
}

// A power such as (x/100)⁴ isn't multiplied out until the rest of its product is known, since the
// whole may not fit.
fn simplified_factor(factor: Formula) -> Formula {
  if not has_scaled_power(factor) { return tidy_or_fail(factor) }
  if factor is :power(_, _) {
    factor.map_parts(tidy_or_fail)
  } else {
    factor.map_parts(simplified_factor)
  }
}

fn has_scaled_power(factor: Formula) -> Bool {
  match factor {
    :power(:number(_) | :product(_) | :quotient(_, _), exponent) => exponent.is_constant()
    :quotient(:sum(_), _) => false
    :product(_) | :quotient(_, _) => factor.parts().any(has_scaled_power)
    else => false
  }
}

fn simplified_sum(parts: [Formula], divisor: Term) -> Formula {
  terms = parts.map(part => Term.of(tidy_or_fail(part))).filter(term => term.coefficient != zero)
  if terms is [only] { return only.over(divisor).formula() }

  added = Term.of(shortest_sum(terms)).over(divisor).formula()
  if terms.is_empty() { return added }

  // What the terms share can go outside their sum, where it may cancel with the divisor.
  var common = terms[0]
  for term in terms { common = common.shared_with(term) }
  if divisor.powers.is_empty() and not common.powers.any(is_worth_factoring) { return added }

  rest = Term.of(shortest_sum(terms.map(term => term.over(common))))
  shorter(common.times(rest).over(divisor).formula(), added)
}

// A polynomial is left multiplied out.
fn is_worth_factoring(power: Power<Fraction>) -> Bool {
  power.base != :variable and power.exponent.top > 0
}

fn shorter(a: Formula, b: Formula) -> Formula {
  if a.size() <= b.size() { a } else { b }
}

fn shortest_sum(terms: [Term]) -> Formula {
  shorter(collected(terms.flat_map(expanded)), collected(terms))
}

// Adds up like terms.
fn collected(terms: [Term]) -> Formula {
  var totals = List<Term>()
  for term in terms { add_to(edit totals, term) }
  parts = totals.filter(total => total.coefficient != zero).map(total => total.formula())

  // Writing the totals out can show more, as in (x + 1) + x and 2(x + 1) + x.
  opened = parts.flat_map(addends)
  if has_like_terms(opened) { collected(opened) } else { canonical(sum_of(parts)) }
}

fn add_to(edit totals: List<Term>, take term: Term) {
  for edit total in totals {
    sum = total.plus(term) else continue
    total = Term.of(sum.formula())  // This multiplies out a total such as half of (2x)¹.
    return
  }

  totals.push(term)
}

fn has_like_terms(terms: [Term]) -> Bool {
  for at, term in terms {
    if terms[..at].any(earlier => earlier.plus(term) is not none) { return true }
  }

  false
}

// Multiplies out the term's brackets.
fn expanded(term: Term) -> List<Term> {
  var products: List<Term> = [Term { coefficient: term.coefficient }]
  for power in term.powers {
    choices: List<Term> = if power.exponent == one {
      power.base.terms().map(Term.of)
    } else {
      [Term { powers: [power] }]
    }

    if products.size * choices.size > max_expanded_terms { return [term] }
    products = products.flat_map(product => choices.map(choice => product.times(choice)))
  }

  products
}
