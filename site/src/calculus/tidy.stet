// Simplifies an answer about as far as the back of a textbook would. It uses only algebra.
import ../formulas/formula { Formula, sum_of }
import ../formulas/order { canonical }
import ./fraction { TooLarge, one, zero }
import ./term { Power, Term, addends }

// Multiplying out more terms than this would hardly ever shorten an answer.
const max_expanded_terms = 16

// A formula whose numbers are too large to work with is left as it is.
pub fn tidy(formula: Formula) -> Formula {
  simplified(formula) catch TooLarge(_) { formula }
}

fn simplified(formula: Formula) -> Formula fails TooLarge {
  match formula {
    :sum(parts) => simplified_sum(parts, Term {})
    :quotient(:sum(parts), bottom) => simplified_sum(parts, Term.of(simplified(bottom)))
    :call(:ln, :e) => :number(1)
    else => Term.of(formula.map_parts(simplified)).formula()
  }
}

fn simplified_sum(parts: [Formula], divisor: Term) -> Formula {
  terms = parts.map(part => Term.of(simplified(part))).filter(term => term.coefficient != zero)
  if terms is [only] { return only.over(divisor).formula() }

  added = Term.of(shortest_sum(terms)).over(divisor).formula()
  if terms.is_empty() { return added }

  // What the terms share can go outside their sum, where it may cancel with the divisor.
  var common = terms[0]
  for term in terms { common = common.shared_with(term) }
  if divisor.powers.is_empty() and not common.powers.any(is_worth_factoring) { return added }

  rest = Term.of(shortest_sum(terms.map(term => term.over(common))))
  shorter(common.times(rest).over(divisor).formula(), added)
}

// A polynomial is left multiplied out.
fn is_worth_factoring(power: Power) -> Bool { power.base != :variable and power.exponent.top > 0 }

fn shorter(a: Formula, b: Formula) -> Formula {
  if a.size() <= b.size() { a } else { b }
}

fn shortest_sum(terms: [Term]) -> Formula {
  shorter(collected(terms.flat_map(expanded)), collected(terms))
}

// Adds up like terms.
fn collected(terms: [Term]) -> Formula fails TooLarge {
  var totals = List<Term>()
  for term in terms { add_to(edit totals, term) }
  parts = totals.filter(total => total.coefficient != zero).map(total => total.formula())

  // Writing the totals out can show more, as in (x + 1) + x and 2(x + 1) + x.
  opened = parts.flat_map(addends)
  if has_like_terms(opened) { collected(opened) } else { canonical(sum_of(parts)) }
}

fn add_to(edit totals: List<Term>, take term: Term) {
  for edit total in totals {
    more = term.coefficient_as(total) else continue
    total.coefficient = total.coefficient.plus(more)
    total = Term.of(total.formula())  // This multiplies out a total such as half of (2x)¹.
    return
  }

  totals.push(term)
}

fn has_like_terms(terms: [Term]) -> Bool {
  for at, term in terms {
    if terms[..at].any(earlier => term.is_like(earlier)) { return true }
  }

  false
}

// Multiplies out the term's brackets.
fn expanded(term: Term) -> List<Term> {
  var products: List<Term> = [Term { coefficient: term.coefficient }]
  for power in term.powers {
    choices: List<Term> = if power.exponent == one {
      power.base.terms().map(Term.of)
    } else {
      [Term { powers: [power] }]
    }

    if products.size * choices.size > max_expanded_terms { return [term] }
    products = products.flat_map(product => choices.map(choice => product.times(choice)))
  }

  products
}
