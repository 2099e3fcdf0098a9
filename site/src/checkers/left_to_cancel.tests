// Finds what a fraction still has on both sides of its bar. It shares no code with what cancels.
import ../formulas/formula { Formula }
import ../typesetting/plain_text { text_of }
import ./numeric { value_at }

pub fn is_canceled(formula: Formula) -> Bool {
  not shares_a_number(formula) and not shares_a_base(formula) and not shares_a_polynomial(formula)
}

// Whether it's true of a factor above some bar, at any depth, and a factor below that bar.
fn any_pair(formula: Formula, is_shared: fn(Formula, Formula) -> Bool) -> Bool {
  formula.parts().any(part => any_pair(part, is_shared))
    or (formula is :quotient(top, bottom)
      and top.factors().any(a => bottom.factors().any(b => is_shared(a, b))))
}

fn shares_a_number(formula: Formula) -> Bool {
  any_pair(formula, (a, b) => divisor_of(a).gcd(divisor_of(b)) > 1)
}

fn divisor_of(formula: Formula) -> Int {
  var divisor = if formula is :sum(_) { 0 } else { 1 }
  match formula {
    :number(value) => divisor = value
    :sum(terms) => for term in terms { divisor = divisor.gcd(divisor_of(term)) }
    :product(factors) => for factor in factors { divisor *= divisor_of(factor) }
    :quotient(top, _) => divisor = divisor_of(top)
    else => {}
  }

  divisor
}

fn shares_a_base(formula: Formula) -> Bool {
  any_pair(formula, (a, b) => {
    ((first, m), (second, n)) = (as_power(a), as_power(b))
    ratios = [-0.83, 0.13, 0.29, 0.57, 0.91, 1.37]
      .map(x => value_at(m, x) / value_at(n, x))
      .filter(ratio => 1e-9 < ratio.abs() < 1e9)
    first == second and ratios.size >= 3 and ratios.all(it => (it / ratios[0] - 1.0).abs() < 1e-12)
  })
}

fn as_power(factor: Formula) -> (Formula, Formula) {
  match factor {
    :power(base, exponent) => (base, exponent)
    :call(:sqrt, base) => (base, :quotient(:number(1), :number(2)))
    else => (factor, :number(1))
  }
}

pub fn shares_a_polynomial(formula: Formula) -> Bool { any_pair(formula, have_a_common_root) }

// Polynomials are worked modulo this prime, and begin with their constant term.
const prime = 2_147_483_647

fn have_a_common_root(a: Formula, b: Formula) -> Bool {
  if not is_polynomial(a) or not is_polynomial(b) { return false }

  var first = polynomial_of(a), second = polynomial_of(b)
  while not second.is_empty() {
    while first.size >= second.size {
      shifted = List.filled(first.size - second.size, 0) + [-first[first.size - 1]]
      first = plus(times(first, [second[second.size - 1]]), times(second, shifted))
    }

    first = replace(edit second, first)
  }

  first.size > 1
}

// x isn't a factor of x + x²(1 + 1/x²), though it seems to be.
fn is_polynomial(formula: Formula) -> Bool {
  match formula {
    :quotient(top, bottom) => bottom.is_constant() and is_polynomial(top)
    :sum(_) | :product(_) | :power(_, :number(_)) => formula.parts().all(is_polynomial)
    else => true
  }
}

// Any other function or power stands for an arbitrary number, so x sin(x) + x has the factor x.
fn polynomial_of(formula: Formula) -> List<Int> {
  var total: List<Int> = if formula is :sum(_) { [] } else { [1] }
  match formula {
    :number(value) => total = times(total, [value % prime])
    :minus => total = [-1]
    :variable => total = [0, 1]
    :sum(terms) => for term in terms { total = plus(total, polynomial_of(term)) }
    :product(factors) => for factor in factors { total = times(total, polynomial_of(factor)) }
    :quotient(top, :number(bottom)) => total = times(polynomial_of(top), [inverse(bottom)])
    :power(base, :number(exponent)) if exponent <= 100 => {
      inside = polynomial_of(base)
      for _ in 0..exponent { total = times(total, inside) }
    }
    else => for byte in text_of(formula).bytes { total[0] = (total[0] * 48271 + Int(byte)) % prime }
  }

  total
}

fn inverse(n: Int) -> Int {
  var result = 1
  for bit in reverse 0..31 {
    result = result * result % prime
    if ((prime - 2) >> bit) & 1 == 1 { result = result * n % prime }
  }

  result
}

fn plus(a: [Int], b: [Int]) -> List<Int> {
  var total =
    List.filled_by(max(a.size, b.size), i => ((a.get(i) else 0) + (b.get(i) else 0)) % prime)
  while total.last() == 0 { total.pop() }
  total
}

fn times(a: [Int], b: [Int]) -> List<Int> {
  var total = List<Int>()
  for i, n in b {
    if n != 0 {
      total = plus(total, List.filled(i, 0) + a.map(m => m * n % prime))
    }
  }

  total
}
