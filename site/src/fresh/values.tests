import ../bank/bank { generate }
import ../formulas/helpers { Scribe, formula_of }
import ../typesetting/plain_text { text_of }

test "a formula with a sloping graph is found to vary, however narrow or far off its domain" {
  expect surely_varies(
    formula_of(
      each(
        "x",
        "sqrt(4 - 81x^2)",
        "arcsin(x - 7)",
        "arccos(9x + 8)",
        "ln(-x - 100)",
        "e^(1000x)",
        "x^200",
        "x^2 + 999999999",
        "(-x^2 - 1)^-3",
        "arcsin(x^3 + 3)",
        "x/999999999",
        "ln(ln(ln(x)))",
      )
    )
  )
}

test "a formula with no interval of real values isn't" {
  expect not surely_varies(
    formula_of(
      each(
        "arcsin(x^2 + 3)",
        "arcsin(x^2 + 1)",
        "sqrt(-x^2)",
        "ln(sin(x) - 2)",
        "(-2)^x",
        "x + 1/(1 - 1)",
        "sqrt(x - 3) + sqrt(2 - x)",
        "x + arcsin(2)",
        "x + tan(pi/2)",
        "x/(sin(x)^2 + cos(x)^2 - 1)",
        "x + 1/ln(tan(x) cot(x))",
        "x + 1/sin(pi)",
      )
    )
  )
}

test "nor is a constant in disguise" {
  expect not surely_varies(
    formula_of(
      each(
        "tan(x) cot(x)",
        "sin(9x)^2 + cos(9x)^2",
        "sec(x^9)^2 - tan(x^9)^2",
        "arcsin(x) + arccos(x)",
        "arctan(x) + arctan(1/x)",
        "(2x + 4)/(x + 2)",
        "ln(3x) - ln(x)",
        "ln(x^5)/ln(x)",
        "x^(1/ln(x))",
        "sqrt(x^2)/x",
        "e^(9x) e^(-9x)",
        "(x + 3)^2 - x^2 - 6x",
        "x - arctan(tan(x))",
        "1^x",
        "0x",
      )
    )
  )
}

test "nor is any formula that's divided by itself, or taken from itself" (seed: Int) {
  var scribe = Scribe(seed)
  text = scribe.write(3, ["x", "x", "x", "2", "3", "pi"])
  expect not surely_varies(formula_of("({text})/(3 * {text})"))
  expect not surely_varies(formula_of("3({text}) + 1 - ({text}) - 2({text})"))
}

test "every problem in the bank varies" {
  expect generate().filter(it => not surely_varies(it.formula)).map(it => text_of(it.formula)) == []
}
