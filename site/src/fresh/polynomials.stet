// Tells whether two polynomials share a factor that doesn't show, as x³ + 1 and x + 1 do.
import ../algebra/power { Power }
import ../algebra/term { Term }
import ../formulas/formula { Formula }

// Euclid's algorithm is done modulo this prime, so that its numbers stay small. About one pair in a
// million then seems to share a factor when it doesn't, which only costs a fresh problem.
const prime = 1_000_003

// Beyond this, the work would be felt while typing.
const max_degree = 100

// Its coefficients begin with the constant, and the last isn't zero.
type Polynomial = List<Int>

pub fn share_a_factor(a: Formula, b: Formula) -> Bool {
  var first = polynomial_of(a) else return false
  var second = polynomial_of(b) else return false
  while not second.is_empty() {
    while first.size >= second.size { first = reduced(first, second) }
    first = replace(edit second, first)
  }

  first.size > 1
}

// This is a multiple of the formula that has no fractions.
fn polynomial_of(formula: Formula) -> Polynomial? {
  var coefficients = List<Int>(), scale = 1
  for Term { coefficient, powers } in formula.terms().map(Term.in_full) {
    degree = match powers {
      [] => 0
      [Power { base: :variable, exponent }] if exponent.bottom == 1 => Int(exponent.top)
      else => return none
    }

    if not (0 <= degree <= max_degree) { return none }

    coefficients.grow_to(max(coefficients.size, degree + 1), 0)
    for edit other in coefficients { other = other * coefficient.bottom % prime }
    coefficients[degree] = (coefficients[degree] + scale * coefficient.top) % prime
    scale = scale * coefficient.bottom % prime
  }

  trimmed(coefficients)
}

// Takes a multiple of `b` from a multiple of `a`, so that its highest power goes.
fn reduced(a: [Int], b: [Int]) -> Polynomial {
  shift = a.size - b.size
  trimmed(List.filled_by(a.size, i => {
    taken = if i < shift { 0 } else { b[i - shift] * a[a.size - 1] }
    (a[i] * b[b.size - 1] - taken) % prime
  }))
}

fn trimmed(take coefficients: List<Int>) -> Polynomial {
  while coefficients.last() == 0 { coefficients.pop() }
  coefficients
}
