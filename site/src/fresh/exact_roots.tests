import ../formulas/helpers { formula_of }

fn is_exact(text: Str) -> Bool { has_exact_root(formula_of(text)) }

test "a root is exact if its value is a whole number or a fraction" {
  expect is_exact(
    each(
      "x sqrt(4)",
      "sqrt(1)",
      "sqrt(4/9)",
      "8^(2/3)",
      "(1/27)^(-1/3)",
      "sqrt(2 + 7)",
      "sqrt(2 * 8)",
      "sqrt(999950884)",
      "sqrt(4^21)",
    )
  )
  expect not is_exact(
    each(
      "sqrt(8)",
      "sqrt(4/3)",
      "4^(1/3)",
      "sqrt(4 pi)",
      "sqrt(999950885)",
      "4^x",
      "2^(1/999999999)",
    )
  )
}

test "a root of a power is exact if it divides the exponent, with or without a coefficient" {
  expect is_exact(
    each(
      "sqrt(x^2)",
      "sin(sqrt(5x^2))",
      "sqrt(pi x^4/3)",
      "sqrt(3/x^2)",
      "sqrt(x^-2)",
      "(x^6)^(2/3)",
      "(x^2)^1.5",
      "sqrt((x + 1)^2)",
      "sqrt(sin^2 x)",
      "sqrt(e^(2x))",
      "sqrt(3 * 2^2)",
      "sqrt(x^2 sin^4 x)",
    )
  )
  expect not is_exact(
    each(
      "sqrt(4x)",
      "sqrt(x^3)",
      "(x^2)^(1/4)",
      "(x^2)^(2/3)",
      "sqrt(x^2 + 1)",
      "sqrt(x^2 sin x)",
      "sqrt(e^(3x))",
      "sqrt(x^(2/3))",
      "(x^2)^3",
      "sqrt(x/(1 - 1))",
    )
  )
}
