// Checks algebra against plain arithmetic, which shares none of its code.
import ../formulas/formula { Formula, Function }
import ../typesetting/plain_text { text_of }

pub const sample_points = [-1.3, -0.4, 0.07, 0.37, 0.81, 1.9, 3.3, 11.2]

pub fn value_at(formula: Formula, x: F64) -> F64 {
  values = formula.parts().map(part => value_at(part, x))
  match formula {
    :number(value) => F64(value)
    :pi => 3.141592653589793
    :e => 2.718281828459045
    :variable => x
    :minus => -1.0
    :sum(_) => values.sum()
    :product(_) => {
      var product = 1.0
      for value in values { product *= value }
      product
    }
    :quotient(_, _) => values[0] / values[1]
    :power(_, _) => values[0].pow(values[1])
    :call(function, _) => value_of(function, values[0])
    else => panic("that has no value")
  }
}

table value_of(function: Function, u: F64) -> F64 {
  :sin    | _ => u.sin()
  :cos    | _ => u.cos()
  :tan    | _ => u.tan()
  :sec    | _ => 1.0 / u.cos()
  :csc    | _ => 1.0 / u.sin()
  :cot    | _ => 1.0 / u.tan()
  :arcsin | _ => u.asin()
  :arccos | _ => u.acos()
  :arctan | _ => u.atan()
  :ln     | _ => u.ln()
  :sqrt   | _ => u.sqrt()
  :trig   | _ => panic("that has no value")
}

// Whether every part has a value at x, and one that's small enough for floats to be trusted.
pub fn is_tame_at(formula: Formula, x: F64, limit: F64 = 1e5) -> Bool {
  value_at(formula, x).abs() < limit
    and formula.parts().all(part => is_tame_at(part, x, limit: limit))
}

pub fn are_close(a: F64, b: F64) -> Bool { (a - b).abs() <= 1e-5 * (1.0 + a.abs()) }

// Whether floats give the value at x to several digits, however large or small it is. They don't
// where large terms cancel, or where a function or a power magnifies their rounding.
pub fn is_precise_at(formula: Formula, x: F64) -> Bool {
  size = value_at(formula, x).abs()
  parts = formula.parts().map(part => value_at(part, x).abs())
  is_precise = match formula {
    :sum(_) => parts.all(part => part <= 1e4 * size)
    :call(_, _) => parts[0] < 1e4 and 1e-9 < size < 1e9
    :power(_, _) => parts[1] < 1e4 and size > 1e-100
    else => true
  }

  is_precise and size < 1e100 and formula.parts().all(part => is_precise_at(part, x))
}

// `after` has to have a value wherever `before` does.
pub fn expect_the_same_values(before: Formula, after: Formula) {
  for x in sample_points {
    if not is_precise_at(before, x) { continue }
    (a, b) = (value_at(before, x), value_at(after, x))
    expect (text_of(before), x, (a - b).abs() <= 1e-6 * a.abs()) == (text_of(before), x, true)
  }
}

// The slope of the graph at x. It's none where the graph breaks or bends too sharply to measure.
pub fn slope_at(formula: Formula, x: F64) -> F64? {
  fine = (value_at(formula, x + 1e-5) - value_at(formula, x - 1e-5)) / 2e-5
  coarse = (value_at(formula, x + 3e-5) - value_at(formula, x - 3e-5)) / 6e-5
  if is_tame_at(formula, x, limit: 1e100) and are_close(fine, coarse) { fine } else { none }
}

// Whether one is a simple fraction of the other, wherever both have a value.
fn are_like_terms(a: Formula, b: Formula) -> Bool {
  ratios = sample_points
    .filter(x => is_tame_at(a, x) and is_tame_at(b, x))
    .map(x => value_at(a, x) / value_at(b, x) * 5040.0)
  ratios.size >= 3 and ratios.all(ratio => (ratio / ratios[0].round() - 1.0).abs() < 1e-11)
}

// Whether some sum in the formula has two terms that could be added into one.
pub fn has_uncollected_terms(formula: Formula) -> Bool {
  terms = formula.terms()
  for at, term in terms {
    if terms[..at].any(earlier => are_like_terms(earlier, term)) { return true }
  }

  formula.parts().any(has_uncollected_terms)
}
