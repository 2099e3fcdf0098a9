import ../formulas/helpers { Scribe, formula_of }
import ./problem { Problem }

test "a formula with a sloping graph is found to vary, however narrow or far off its domain" {
  expect surely_varies(
    formula_of(
      each(
        "x",
        "sqrt(4 - 81x^2)",
        "arcsin(x - 7)",
        "arccos(9x + 8)",
        "ln(-x - 100)",
        "e^(1000x)",
        "x^200",
        "x^2 + 999999999",
        "(-x^2 - 1)^-3",
        "arcsin(x^3 + 3)",
        "x/999999999",
        "ln(ln(ln(x)))",
      )
    )
  )
}

test "a formula with no interval of real values isn't found to vary" {
  expect not surely_varies(
    formula_of(
      each(
        "arcsin(x^2 + 3)",
        "arcsin(x^2 + 1)",
        "sqrt(-x^2)",
        "ln(sin(x) - 2)",
        "(-2)^x",
        "x + 1/(1 - 1)",
        "sqrt(x - 3) + sqrt(2 - x)",
        "x + arcsin(2)",
        "x + tan(pi/2)",
        "x/(sin(x)^2 + cos(x)^2 - 1)",
        "x + 1/ln(tan(x) cot(x))",
        "x + 1/sin(pi)",
      )
    )
  )
}

test "a constant in disguise isn't found to vary" {
  expect not surely_varies(
    formula_of(
      each(
        "tan(x) cot(x)",
        "sin(9x)^2 + cos(9x)^2",
        "sec(x^9)^2 - tan(x^9)^2",
        "arcsin(x) + arccos(x)",
        "arctan(x) + arctan(1/x)",
        "(2x + 4)/(x + 2)",
        "ln(3x) - ln(x)",
        "ln(x^5)/ln(x)",
        "x^(1/ln(x))",
        "sqrt(x^2)/x",
        "e^(9x) e^(-9x)",
        "(x + 3)^2 - x^2 - 6x",
        "x - arctan(tan(x))",
        "1^x",
        "0x",
      )
    )
  )
}

test "a formula that's divided by itself, or taken from itself, isn't found to vary" (seed: Int) {
  var scribe = Scribe(seed)
  text = scribe.write(3, ["x", "x", "x", "2", "3", "pi"])
  expect not surely_varies(formula_of("({text})/(3 * {text})"))
  expect not surely_varies(formula_of("3({text}) + 1 - ({text}) - 2({text})"))
}

fn differ(a: Str, b: Str) -> Bool {
  both = [a, b].map(text => {
    problem = Problem(formula_of(text))
    Solved { formula: problem.formula, answer: problem.answer() }
  })

  surely_differ(both[0], both[1])
}

test differ {
  "4^(1/x)", "2^(2/x)"                         => false
  "ln(ln(x))", "ln(ln(x^2))"                   => false
  "sin(x)^2", "-cos(x)^2"                      => false
  "arcsin(x)", "-arccos(x)"                    => false
  "x + sin(x) csc(x)", "x + tan(x) cot(x)"     => false
  "x + sin(x) csc(x)", "2x + cos(x) sec(x)"    => true
  "arcsin(x - 7)", "arcsin(x - 3)"             => true
  "999999999x + sin(x)", "999999999x + cos(x)" => true
  "x + x^99", "x + x^98"                       => true
  "e^(-1000x^2)", "e^(-1100x^2)"               => true
  "x sqrt(x^4)", "x^2 sqrt(x^2)"               => true
  "x", "x/x"                                   => true
}
