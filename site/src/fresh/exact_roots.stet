// Finds roots that come out exactly, such as √4, 8^(2/3) and √(5x²).
import ../algebra/fraction { DividesByZero, TooLarge }
import ../algebra/term { Term, addends }
import ../algebra/tidy { tidy_or_keep }
import ../formulas/formula { Formula }

pub fn has_exact_root(formula: Formula) -> Bool {
  // A root that divides by zero has no value to come out, and one that's too large can't be told.
  formula.parts().any(has_exact_root)
    or (is_exact_root(formula) catch TooLarge(_) | DividesByZero(_) { false })
}

fn is_exact_root(formula: Formula) -> Bool {
  index = index_of(formula)
  if index == 1 { return false }

  // Tidying shows the 9 in √(2 + 7), but hides the square in √(3 · 2²).
  inside = formula.parts()[0]
  comes_out(inside, index) or comes_out(tidy_or_keep(inside), index)
}

// This is 2 for a square root, 3 for a cube root or its powers, and 1 for what isn't a root.
fn index_of(formula: Formula) -> Int {
  match formula {
    :call(:sqrt, _) => 2
    :power(_, exponent) if exponent.is_constant() => {
      term = Term.of(tidy_or_keep(exponent))
      if term.powers.is_empty() { term.coefficient.bottom } else { 1 }
    }
    else => 1
  }
}

fn comes_out(inside: Formula, index: Int) -> Bool {
  factors = factors_of(inside)
  if inside.has_variable() {
    return factors.all(it => it.is_constant() or has_divisible_exponent(it, index))
  }

  factors.any(it => has_divisible_exponent(it, index)) or factors.all(it => is_perfect(it, index))
}

// These are on both sides of any bar, and leave out the sign.
fn factors_of(formula: Formula) -> List<Formula> {
  match formula {
    :minus => []
    :product(_) | :quotient(_, _) => formula.parts().flat_map(factors_of)
    else => [formula]
  }
}

// 2 divides the exponents of x⁴ and of e²ˣ.
fn has_divisible_exponent(factor: Formula, index: Int) -> Bool {
  :power(_, exponent) = factor else return false
  addends(tidy_or_keep(exponent))
    .all(it => it.coefficient.bottom == 1 and it.coefficient.top % index == 0)
}

// Whether it's a whole number whose root is one too.
fn is_perfect(factor: Formula, index: Int) -> Bool {
  (:number(value) | :power(:number(value), :number(_))) = factor else return false
  root = F64(value).pow(1.0 / F64(index)).round()
  root.pow(F64(index)).round() == F64(value)
}
