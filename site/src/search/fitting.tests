import ../formulas/helpers { formula_of }

fn does_fit(pattern: Str, formula: Str) -> Bool {
  fit(formula_of(pattern), formula_of(formula)) is not none
}

test "a pattern fits formulas of its shape" {
  (pattern, formula) = each(
    ("sin(x^2)", "sin(t^2)"),
    ("sin(_^2)", "sin((x + 1)^2)"),
    ("e^x * x", "x e^x"),
    ("1 + _", "x^2 + x + 1"),
    ("_ - _", "-3x + x^2"),
    ("x^#", "x^(-3/2)"),
    ("e^(#x)", "e^(-2x)"),
    ("trig(_) trig(_)", "sec(x) tan(2x)"),
  )
  expect does_fit(pattern, formula)
}

test "a pattern doesn't fit other shapes" {
  (pattern, formula) = each(
    ("sin(x^2)", "sin(x)^2"),
    ("x^2", "2^x"),
    ("x/_", "sin(x)/x"),
    ("x + 1", "x^2 + x + 1"),
    ("_ + _ + _", "x + 1"),
    ("_ - _", "x + 1"),
    ("_ * _", "-x"),
    ("x^#", "x^x"),
    ("trig(x)", "arcsin(x)"),
  )
  expect not does_fit(pattern, formula)
}

test "a named blank stands for one expression" {
  (pattern, same, different) = each(
    ("sin(?a) cos(?a)", "cos(2x) sin(2x)", "cos(2x) sin(3x)"),
    ("?a sin(?a)", "2x sin(x*2)", "2x sin(x)"),
    ("?a + ln(?a)", "1 + ln(x + 1) + x", "2 + ln(x + 1) + x"),
    ("?a/(?a + 1)", "e^x/(1 + e^x)", "x/(1 + e^x)"),
    ("e^?a + e^-?a", "e^(-2x) + e^(2x)", "e^(-2x) + e^x"),
    ("(?a + ?b)/(?a - ?b)", "(x + 3)/(3 - x)", "(x + 3)/(x - 2)"),
    ("(?a + ?b)/(?a - ?b)", "(x + 3)/(x - 3)", "(x + 3)/(x - x)"),
  )
  expect does_fit(pattern, same) and not does_fit(pattern, different)
}

test "blanks that don't share a name are free to differ or agree" {
  expect does_fit(
    each("sin(_) cos(_)", "sin(?a) cos(?b)", "sin(#x) cos(#x)"),
    each("sin(2x) cos(3x)", "sin(2x) cos(2x)"),
  )
}
