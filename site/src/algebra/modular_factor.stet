// Tells whether two polynomials in x share a factor that doesn't show, as x³ + 1 and x + 1 do. The
// bank and the fresh lists use this to leave problems out.
//
// common_factor.stet finds more, since it also reads polynomials in √x, eˣ and the like. Using it
// here would change the lists: (x - 1)/(√x - 2) would no longer get (x - 4)/(√x - 2). Nor can this
// take its place, since it never learns what the factor is.
import ../formulas/formula { Formula }
import ./polynomial { max_degree }
import ./power { Power }
import ./term { Term }

// Euclid's algorithm is done modulo this prime, so that its numbers stay small. About one pair in a
// million then seems to share a factor when it doesn't, which only costs a fresh problem.
const prime = 1_000_003

// A polynomial's coefficients, modulo the prime. The constant is first, and the last isn't zero.
type Residues = List<Int>

pub fn share_a_factor_in_x(a: Formula, b: Formula) -> Bool {
  var first = residues_of(a) else return false
  var second = residues_of(b) else return false
  while not second.is_empty() {
    while first.size >= second.size { first = reduced(first, second) }
    first = replace(edit second, first)
  }

  first.size > 1
}

// This is a multiple of the formula that has no fractions.
fn residues_of(formula: Formula) -> Residues? {
  var coefficients = List<Int>(), scale = 1
  for Term { coefficient, powers } in formula.terms().map(Term.in_full) {
    degree = match powers {
      [] => 0
      [Power { base: :variable, exponent }] if exponent.bottom == 1 => Int(exponent.top)
      else => return none
    }

    if not (0 <= degree <= max_degree) { return none }

    coefficients.grow_to(max(coefficients.size, degree + 1), 0)
    for edit other in coefficients { other = other * coefficient.bottom % prime }
    coefficients[degree] = (coefficients[degree] + scale * coefficient.top) % prime
    scale = scale * coefficient.bottom % prime
  }

  trimmed(coefficients)
}

// Takes a multiple of `b` from a multiple of `a`, so that its highest power goes.
fn reduced(a: [Int], b: [Int]) -> Residues {
  shift = a.size - b.size
  trimmed(List.filled_by(a.size, i => {
    taken = if i < shift { 0 } else { b[i - shift] * a[a.size - 1] }
    (a[i] * b[b.size - 1] - taken) % prime
  }))
}

fn trimmed(take coefficients: List<Int>) -> Residues {
  while coefficients.last() == 0 { coefficients.pop() }
  coefficients
}
