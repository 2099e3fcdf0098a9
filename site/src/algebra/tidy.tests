import ../checkers/numeric { are_close, is_tame_at, sample_points, value_at }
import ../formulas/helpers { Scribe, formula_of }

test "answers come out as a textbook would give them" {
  (untidy, tidied) = each(
    ("3 * cos(x^2) * 2x", "6x cos(x^2)"),
    ("x * x^2 + 0 * sin(x)", "x^3"),
    ("2(x + 1) + 3(x - 1)", "5x - 1"),
    ("(x^2 + 1 - x * 2x)/(x^2 + 1)^2", "(1 - x^2)/(x^2 + 1)^2"),
    ("(x^2 e^x - 2x e^x)/(x^2)^2", "(x - 2) e^x/x^3"),
    ("((x + 1)/(2 sqrt x) - sqrt x)/(x + 1)^2", "(1 - x)/(2 sqrt(x) (x + 1)^2)"),
    ("2x/(2 sqrt(x^2 + 1))", "x/sqrt(x^2 + 1)"),
    ("e^x/(1 + (e^x)^2)", "e^x/(1 + e^(2x))"),
    ("(0 - 7 * 4x(x^2 - 1))/(x^2 - 1)^4", "-28x/(x^2 - 1)^3"),
    ("((x + 1)^2 - 2x(x + 1))/(x + 1)^4", "(1 - x)/(x + 1)^3"),
    ("2x e^(2x) + 2x^2 e^(2x)", "2x(x + 1) e^(2x)"),
    ("3x^2 + 10x", "3x^2 + 10x"),
    ("-2x^-3", "-2/x^3"),
    ("5(2x + 1)^4 * 2", "10(2x + 1)^4"),
    ("sqrt(x^2)", "sqrt(x^2)"),
  )
  expect tidy_or_keep(formula_of(untidy)) == formula_of(tidied)
}

test "like terms are collected, however they're written" {
  (untidy, tidied) = each(
    ("(x + 1) * 1 + x", "2x + 1"),
    ("3(x + sin x + cos x) + x", "4x + 3 sin x + 3 cos x"),
    ("e^x e^x + e^(2x)", "2e^(2x)"),
    ("e^x e^(2x) - e^(3x) + x", "x"),
    ("e^x e^-x + 1", "2"),
    ("e^(x + 1) e^(x + 1) - e^(2x + 2) + x", "x"),
    ("sqrt(2x) + x/sqrt(2x)", "3 sqrt(2x)/2"),
    ("sqrt(x + 1) sqrt(x + 1) + x", "2x + 1"),
  )
  expect tidy_or_keep(formula_of(untidy)) == formula_of(tidied)
}

test "terms that aren't alike are kept apart" {
  formula = formula_of(each("sqrt(x^2) + x", "e^x + e^(2x)", "2^x + 3^x", "3(x + sin x) + cos x"))
  expect tidy_or_keep(formula) == formula
}

test "what can't be worked out is left alone" {
  formula = formula_of(each("999999999 * 999999999x", "9^999999999", "x/(1 - 1)"))
  expect tidy_or_keep(formula) == formula
}

test "tidying never changes a value" (seed: Int) {
  var scribe = Scribe(seed)
  formula = formula_of(scribe.write(3, ["x", "x", "2", "3"]))
  tidied = tidy_or_keep(formula)
  for x in sample_points {
    if is_tame_at(formula, x) { expect are_close(value_at(formula, x), value_at(tidied, x)) }
  }
}

test "tidying says whether it met a zero below a bar or too large a number" {
  expect tidy_or_fail(formula_of(each("x/(1 - 1)", "(x - x)^-2"))) fails DividesByZero {}
  expect tidy_or_fail(:number(1_000_000_001)) fails TooLarge {}
}
