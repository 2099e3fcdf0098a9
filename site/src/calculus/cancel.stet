// Cancels whatever a fraction has on both sides of its bar, a pair of factors at a time. No step
// changes a value, or takes one away.
import ../formulas/formula { Formula, plain_product, product_of, quotient_of, sum_of }
import ../formulas/order { canonical }
import ./fraction { TooLarge }
import ./term { Term }
import ./tidy { simplified }

// A formula that divides by zero is left as it is.
pub fn tidy_and_cancel(formula: Formula) -> Formula {
  in_lowest_terms(formula) catch TooLarge(_) { formula }
}

fn in_lowest_terms(formula: Formula) -> Formula fails TooLarge {
  tidied = simplified(formula)
  var best = canceled(tidied)
  if best == tidied { return best }

  // Canceling can show like terms, and collecting them can make a new fraction.
  loop {
    next = canceled(simplified(best))
    if next.size() >= best.size() { return next }
    best = next
  }
}

fn canceled(formula: Formula) -> Formula fails TooLarge {
  if one_step_on(formula) is some(next) { canceled(next) } else { formula }
}

fn one_step_on(formula: Formula) -> Formula? fails TooLarge {
  inside = formula.map_parts(canceled)
  if inside != formula {
    return if inside is :sum(terms) { canonical(sum_of(terms)) } else { Term.of(inside).formula() }
  }

  :quotient(top, bottom) = formula else return none
  (above, below) = (top.factors(), bottom.factors())
  for i, a in above {
    for j, b in below {
      ratio = canceled_pair(a, b) else continue
      rest = Formula.quotient(
        plain_product(above[..i] + [ratio] + above[i + 1..]),
        plain_product(below[..j] + below[j + 1..]),
      )
      return Term.of(rest).formula()
    }
  }

  none
}

// This is a/b with something canceled, if anything can be.
fn canceled_pair(a: Formula, b: Formula) -> Formula? { without_a_number(a, b) }

fn without_a_number(a: Formula, b: Formula) -> Formula? {
  divisor = try numbers_in(b).filter(n => n > 1).map(n => divisor_of(a, divisor_of(b, n))).first_where(it => it > 1)
  Formula.quotient(divided(a, divisor), divided(b, divisor))
}

fn numbers_in(formula: Formula) -> List<Int> {
  if formula is :number(value) { [value] } else { formula.parts().flat_map(numbers_in) }
}

// The largest divisor of `number` that divides every term, outside any power, root or function.
fn divisor_of(formula: Formula, number: Int) -> Int {
  match formula {
    :number(value) => value.gcd(number)
    :sum(terms) => {
      var divisor = number
      for term in terms { divisor = divisor_of(term, divisor) }
      divisor
    }
    :product(factors) => {
      var divisor = 1
      for factor in factors { divisor *= divisor_of(factor, number / divisor) }
      divisor
    }
    :quotient(top, _) => divisor_of(top, number)
    else => 1
  }
}

fn divided(formula: Formula, divisor: Int) -> Formula {
  match formula {
    :number(value) => :number(value / divisor)
    :sum(terms) => canonical(sum_of(terms.map(term => divided(term, divisor))))
    :product(factors) => {
      var left = divisor, parts = List<Formula>()
      for factor in factors {
        share = divisor_of(factor, left)
        parts.push(divided(factor, share))
        left /= share
      }

      product_of(parts)
    }
    :quotient(top, bottom) => quotient_of(divided(top, divisor), bottom)
    else => formula
  }
}
