// Finds a whole number that divides both sides of a bar.
import ../formulas/formula { Formula, product_of, quotient_of, sum_of }
import ../formulas/order { canonical }

// This is a/b, if a whole number above 1 can be canceled.
pub fn without_a_number(a: Formula, b: Formula) -> Formula? {
  divisor = try numbers_in(b)
    .filter(n => n > 1)
    .map(n => divisor_of(a, divisor_of(b, n)))
    .first_where(it => it > 1)
  Formula.quotient(divided(a, divisor), divided(b, divisor))
}

fn numbers_in(formula: Formula) -> List<Int> {
  if formula is :number(value) { [value] } else { formula.parts().flat_map(numbers_in) }
}

// The largest divisor of `number` that divides every term, outside any power, root or function.
fn divisor_of(formula: Formula, number: Int) -> Int {
  match formula {
    :number(value) => value.gcd(number)
    :sum(terms) => {
      var divisor = number
      for term in terms { divisor = divisor_of(term, divisor) }
      divisor
    }
    :product(factors) => {
      var divisor = 1
      for factor in factors { divisor *= divisor_of(factor, number / divisor) }
      divisor
    }
    :quotient(top, _) => divisor_of(top, number)
    else => 1
  }
}

fn divided(formula: Formula, divisor: Int) -> Formula {
  match formula {
    :number(value) => :number(value / divisor)
    :sum(terms) => canonical(sum_of(terms.map(term => divided(term, divisor))))
    :product(factors) => {
      var left = divisor, parts = List<Formula>()
      for factor in factors {
        share = divisor_of(factor, left)
        parts.push(divided(factor, share))
        left /= share
      }

      product_of(parts)
    }
    :quotient(top, bottom) => quotient_of(divided(top, divisor), bottom)
    else => formula
  }
}

// Whether some fraction in the formula is like 4/6, 4x/6 or (2x + 4)/6. A fresh problem mustn't be.
pub fn shows_a_common_number(formula: Formula) -> Bool {
  if formula is :quotient(top, bottom) {
    if shown_divisors(top).any(above => shown_divisors(bottom).any(below => above.gcd(below) > 1)) {
      return true
    }
  }

  formula.parts().any(shows_a_common_number)
}

// Numbers that can be seen to divide the formula. `divisor_of` finds more, since it looks into a
// term that's a fraction, and multiplies a term's numbers together. Using it here would change the
// fresh lists: (1 + 1/x)/2 would no longer get (3/x + 3)/3.
fn shown_divisors(formula: Formula) -> List<Int> {
  match formula {
    :number(value) => [value]
    :product(factors) => factors.flat_map(shown_divisors)
    :sum(terms) => {
      var shared = 0
      for term in terms { shared = shared.gcd(shown_divisors(term).max() else 1) }
      [shared]
    }
    else => []
  }
}
