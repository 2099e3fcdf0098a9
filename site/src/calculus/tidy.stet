// Simplifies an answer about as far as the back of a textbook would. It uses only algebra.
import ../formulas/formula { Formula, sum_of }
import ../formulas/order { canonical }
import ./fraction { TooLarge, one, zero }
import ./term { Term }

// Multiplying out more terms than this would hardly ever shorten an answer.
const max_expanded_terms = 16

// A formula whose numbers are too large to work with is left as it is.
pub fn tidy(formula: Formula) -> Formula {
  simplified(formula) catch TooLarge(_) { formula }
}

fn simplified(formula: Formula) -> Formula fails TooLarge {
  match formula.map_parts(simplified) {
    :sum(terms) => shortest_sum(terms.map(Term.of))
    :quotient(:sum(terms), bottom) => shorter(
      factored(terms.map(Term.of)).over(Term.of(bottom)).formula(),
      Term.of(:quotient(:sum(terms), bottom)).formula(),
    )
    :call(:ln, :e) => :number(1)
    other => Term.of(other).formula()
  }
}

fn shorter(a: Formula, b: Formula) -> Formula {
  if a.size() <= b.size() { a } else { b }
}

fn shortest_sum(terms: [Term]) -> Formula {
  shorter(collected(terms.flat_map(expanded)), collected(terms))
}

// Adds up like terms.
fn collected(terms: [Term]) -> Formula {
  var totals = List<Term>()
  for term in terms {
    if totals.find_where(total => total.is_like(term)) is some(at) {
      totals[at].coefficient = totals[at].coefficient.plus(term.coefficient)
    } else {
      totals.push(term)
    }
  }

  canonical(sum_of(totals.filter(total => total.coefficient != zero).map(total => total.formula())))
}

// Multiplies out the term's brackets.
fn expanded(term: Term) -> List<Term> {
  var products: List<Term> = [Term { coefficient: term.coefficient }]
  for power in term.powers {
    choices: List<Term> = if power.exponent == one {
      power.base.terms().map(Term.of)
    } else {
      [Term { powers: [power] }]
    }

    if products.size * choices.size > max_expanded_terms { return [term] }
    products = products.flat_map(product => choices.map(choice => product.times(choice)))
  }

  products
}

// Takes whatever the terms share outside their sum, where it can cancel with a divisor.
fn factored(terms: [Term]) -> Term {
  var common = terms[0]
  for term in terms { common = common.shared_with(term) }
  common.times(Term.of(shortest_sum(terms.map(term => term.over(common)))))
}
