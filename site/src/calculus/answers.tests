// How an answer's last line is canceled.
import ../formulas/helpers { formula_of }
import ../typesetting/plain_text { text_of }
import ./numeric { value_at }
import ./problem { Problem }
import ./rules { Method }

fn expect_answer(text: Str, answer: Str) {
  for method in Method.all {
    expect text_of(Problem(formula_of(text), method: method).answer())
      == text_of(formula_of(answer))
  }
}

test "the logarithm of a root is canceled" {
  (text, answer) = each(
    ("ln(sqrt(3x))", "1/(2x)"),
    ("ln(sqrt(x/2))", "1/(2x)"),
    ("ln(sqrt(x^3))", "3/(2x)"),
    ("ln((2x)^(1/3))", "1/(3x)"),
    ("ln(sqrt((1 + x)/(1 - x)))", "1/((1 - x)(x + 1))"),
  )
  expect_answer(text, answer)
}

test "a whole number is canceled, unless it's inside a power" {
  (text, answer) = each(
    ("4 ln(4x + 6)", "8/(2x + 3)"),
    ("sqrt(x^2 + 2x + 6)", "(x + 1)/sqrt(x^2 + 2x + 6)"),
    ("1/(4x + 6)", "-4/(4x + 6)^2"),
  )
  expect_answer(text, answer)
}

test "powers of one base are canceled" {
  (text, answer) = each(
    ("x/e^x", "(1 - x)/e^x"),
    ("1/e^x", "-1/e^x"),
    ("x/2^x", "(1 - x ln(2))/2^x"),
    ("x/e^(x^2 + 1)", "(1 - 2x^2)/e^(x^2 + 1)"),
  )
  expect_answer(text, answer)
}

test "a factor that polynomials hide is canceled" {
  (text, answer) = each(
    ("(x^2 - 4)/(x + 2)", "1"),
    ("(x^2 - 1)/(x - 1)", "1"),
    ("(x^3 - 1)/(x - 1)", "2x + 1"),
    ("(x + 1)/(x^2 - 1)", "-1/(x - 1)^2"),
  )
  expect_answer(text, answer)
}

test "the root of a square keeps its sign" {
  expect value_at(Problem(formula_of("sqrt(x^2)")).answer(), -2.0) == -1.0
}
