// Puts a formula in the order that a textbook would print it, as in 3x² sin(x) or x² + 2x + 1.
import ./formula { Formula }

pub fn arranged(formula: Formula) -> Formula {
  match formula.map_parts(arranged) {
    :sum(terms) => :sum(arranged_terms(terms))
    :product(factors) =>
      :product(factors.sorted_by(it => (place_in_product(it), function_rank(it))))
    other => other
  }
}

fn arranged_terms(terms: [Formula]) -> List<Formula> {
  var sorted = terms.sorted_by(
    term => (term.is_constant(), -power_rank(term), function_rank(term), sign_count(term))
  )

  // 1 - x² reads better than -x² + 1.
  if sorted.size == 2 and is_negative(sorted[0]) and not is_negative(sorted[1]) { sorted.reverse() }

  sorted
}

// An exponent that isn't a plain number has no size to go by. It's ranked like a square, so that
// x^# and x^π come before x, as most powers do. That also puts x⁻¹ between x³ and x.
const rank_of_other_exponent = 2

// Terms go from the highest power of the variable down, and this is the one that's a factor.
fn power_rank(term: Formula) -> Int {
  match term {
    :variable => 1
    :power(:variable, exponent) => if exponent.unmarked() is :number(value) {
      value
    } else {
      rank_of_other_exponent
    }
    :product(factors) => factors.sum(power_rank)
    :matched(inner) | :filled(_, inner) => inner.terms().map(power_rank).max() else 0
    else => 0
  }
}

// This settles ties, so that marking a match doesn't move sin and cos around.
fn function_rank(formula: Formula) -> Int {
  if formula is :call(function, _) { return Int(function) + 1 }
  formula.parts().map(function_rank).max() else 0
}

// This puts eˣ before e⁻ˣ.
fn sign_count(formula: Formula) -> Int {
  if formula is :minus { 1 } else { formula.parts().sum(sign_count) }
}

fn is_negative(term: Formula) -> Bool {
  match term.unmarked() {
    :minus => true
    :sum(parts) | :product(parts) => is_negative(parts[0])
    else => false
  }
}

fn place_in_product(factor: Formula) -> Int {
  match factor.unmarked() {
    :product(factors) => place_in_product(factors[0])
    :minus => 0
    :number(_) | :blank(:constant) => 1
    :pi => 2
    :variable | :blank(_) => 3
    :sum(_) => 4
    :power(base, _) => if base.is_constant() { 6 } else { place_in_product(base) }
    :call(:sqrt, _) => 5
    :call(_, argument) if argument.is_constant() => 8
    else => 7
  }
}
