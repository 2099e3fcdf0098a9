// Finds what a fraction still has on both sides of its bar. It shares no code with what cancels.
import ../formulas/formula { Formula }
import ../typesetting/plain_text { text_of }

// The factors above and below each bar in the formula, at any depth.
fn fractions_in(formula: Formula) -> List<(List<Formula>, List<Formula>)> {
  inside = formula.parts().flat_map(fractions_in)
  :quotient(top, bottom) = formula else return inside
  inside + [(top.factors(), bottom.factors())]
}

pub fn shares_a_polynomial(formula: Formula) -> Bool {
  fractions_in(formula)
    .any(((above, below)) => above.any(a => below.any(b => have_a_common_root(a, b))))
}

// Polynomials are worked modulo this prime, and begin with their constant term.
const prime = 2_147_483_647

fn have_a_common_root(a: Formula, b: Formula) -> Bool {
  var first = polynomial_of(a), second = polynomial_of(b)
  while not second.is_empty() {
    while first.size >= second.size {
      shifted = List.filled(first.size - second.size, 0) + [-first[first.size - 1]]
      first = plus(times(first, [second[second.size - 1]]), times(second, shifted))
    }

    first = replace(edit second, first)
  }

  first.size > 1
}

// Whatever isn't a polynomial stands for an arbitrary number, so x sin(x) + x has the factor x.
fn polynomial_of(formula: Formula) -> List<Int> {
  var total: List<Int> = if formula is :sum(_) { [] } else { [1] }
  match formula {
    :number(value) => total = times(total, [value % prime])
    :minus => total = [-1]
    :variable => total = [0, 1]
    :sum(terms) => for term in terms { total = plus(total, polynomial_of(term)) }
    :product(factors) => for factor in factors { total = times(total, polynomial_of(factor)) }
    :quotient(top, :number(bottom)) => total = times(polynomial_of(top), [inverse(bottom)])
    :power(base, :number(exponent)) if exponent <= 100 => {
      inside = polynomial_of(base)
      for _ in 0..exponent { total = times(total, inside) }
    }
    else => for byte in text_of(formula).bytes { total[0] = (total[0] * 48271 + Int(byte)) % prime }
  }

  total
}

fn inverse(n: Int) -> Int {
  var result = 1
  for bit in reverse 0..31 {
    result = result * result % prime
    if ((prime - 2) >> bit) & 1 == 1 { result = result * n % prime }
  }

  result
}

fn plus(a: [Int], b: [Int]) -> List<Int> {
  var total =
    List.filled_by(max(a.size, b.size), i => ((a.get(i) else 0) + (b.get(i) else 0)) % prime)
  while total.last() == 0 { total.pop() }
  total
}

fn times(a: [Int], b: [Int]) -> List<Int> {
  var total = List<Int>()
  for i, n in b {
    if n != 0 {
      total = plus(total, List.filled(i, 0) + a.map(m => m * n % prime))
    }
  }

  total
}
