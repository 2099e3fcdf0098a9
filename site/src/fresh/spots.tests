import ../formulas/helpers { formula_of }

// What the text becomes by the mildest change at each of the spots.
fn mildest(text: Str, spots: [Spot]) -> Set<Formula> {
  Set.of(spots.map(spot => {
    var formula = formula_of(text)
    spot.apply(spot.changes[0], edit formula)
    settled(formula)
  }))
}

fn formulas_of(texts: Str) -> Set<Formula> {
  Set.of(texts.split(';').list().filter(it => not it.is_blank()).map(formula_of))
}

test "numbers and functions change one at a time, and alike in a piece that appears twice" {
  (text, changed) = each(
    ("sin(x^2)", "cos(x^2); sin(x^3)"),
    ("pi e^x ln(x) sqrt(x)", ""),
    ("-1/x", "-2/x"),
    ("(x - 1)^-1", "(x - 2)^-1; (x - 1)^-2"),
    ("x^(2/5) + 2/5", "x^(3/5) + 2/5; x^(2/4) + 2/5; x^(2/5) + 3/5; x^(2/5) + 2/4"),
    ("arctan(arctan(x))", "arcsin(arctan(x)); arctan(arcsin(x))"),
    ("sec(x)/(1 + sec(x))", "tan(x)/(1 + tan(x)); sec(x)/(2 + sec(x))"),
    ("e^(2x) + e^(-2x) + 2", "e^(3x) + e^(-3x) + 2; e^(2x) + e^(-2x) + 3"),
    ("2x ln(2x)", "3x ln(3x)"),
    ("x + 1 + ln(x + 1)", "x + 2 + ln(x + 2)"),
    ("2e^x + 2 ln(x)", "3e^x + 2 ln(x); 2e^x + 3 ln(x)"),
  )
  expect mildest(text, Spots.of(formula_of(text)).swaps) == formulas_of(changed)
}

test "a term or a variable with no exponent gains something, and alike in a repeated piece" {
  (text, changed) = each(
    ("x^x", "x^(2x)"),
    ("sin(x^2)", ""),
    ("3x", "3x^2"),
    ("x x + 1", "x^2 x^2 + 1; 2x x + 1"),
    ("x^2 - sin(x)/x", "2x^2 - sin(x)/x; x^2 - 2sin(x)/x; x^2 - sin(2x)/x; x^2 - sin(x)/(2x)"),
    ("e^x/(1 + e^x)", "e^(2x)/(1 + e^(2x))"),
    ("(x^2 + 1)/(1 - x^2)", "(2x^2 + 1)/(1 - 2x^2)"),
    ("(x + 1) ln(x + 1)", "(2x + 1) ln(2x + 1)"),
    ("(x + 1)/(x - 1)", "(2x + 1)/(x - 1); (x + 1)/(2x - 1)"),
  )
  expect mildest(text, Spots.of(formula_of(text)).gains) == formulas_of(changed)
}

test "the whole formula gains a coefficient, unless it has one" {
  (text, changed) =
    each(("x + 1", "2(x + 1)"), ("-e^x sin(x)/3", "-2e^x sin(x)/3"), ("-3e^x", ""), ("1/x", ""))
  expect mildest(text, [Spots.of(formula_of(text)).whole].filter_map(it => it))
    == formulas_of(changed)
}

test "a number becomes another, from 2 to 9 or up to twice its size" {
  value = each(List.filled_by(130, n => n) + [999, 1000, 999_999_999, 1_000_000_000])
  others = other_numbers(value)
  expect others.all(n => n != value and 2 <= n <= max(9, 2 * value))
  expect Set.of(others).size == others.size and others.size >= if value < 7 { 7 } else { 11 }
}
