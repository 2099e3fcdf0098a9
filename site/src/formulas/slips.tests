import ./helpers { formula_of }
import ./parse { parse }
import ./tokens { Mistake }

const bare_exponent = Mistake {
  message: "Put brackets around the whole exponent, as in e^(2x) or e^(2)x.",
}

// Places where a product can stand, as the P.
const settings: List<Str> = ["P", "1 - P + 1", "(P)^2", "sin(P)", "2^(P)", "1/(3 * P)", "y = P"]

// Ways to write an exponent, and the same with brackets.
const exponents: List<(Str, Str)> = [
  ("^2", "^(2)"), ("^10", "^(10)"), ("^0.5", "^(1/2)"), ("^.25", "^(1/4)"), ("^#", "^(#)"),
  ("^-2", "^(-2)"), ("^−1.5", "^(-3/2)"), ("^-#", "^(-#)"), ("^+2", "^(2)"), ("**2", "^(2)"),
  (" ^ - 3", "^(-3)"),
]

test "an exponent ends at a space, a bracket or a name, but can't run into the variable" {
  variable = each("x", "T", "θ", "theta")
  setting = each(0..settings.size)
  for base in [
    "e",
    "3",
    "pi",
    variable,
    "(1 + {variable})",
    "sin({variable})",
    "ln 2",
    "_",
    "2^3",
  ] {
    for (exponent, bracketed) in exponents {
      typed = settings[setting].replace("P", "{base}{exponent}R")
      plain = settings[setting].replace("P", "{base}{bracketed} * R")
      for rest in [variable, "{variable}^2", "{variable} sin {variable}"] {
        expect parse(typed.replace("R", rest)) fails bare_exponent
      }

      for rest in [" {variable}", "({variable})", "e^{variable}", "sin {variable}", "pi", "?a"] {
        expect formula_of(typed.replace("R", rest)) == formula_of(plain.replace("R", rest))
      }
    }
  }
}

test "an exponent that's raised or in brackets shows where it ends" {
  for exponent in ["²", "¹⁰", "^(2)", `^{-2}`, "^[#]"] {
    expect formula_of("e{exponent}x") == formula_of("e{exponent} * x")
  }
}

test "an exponent on a function's name can run into its argument" {
  for name in ["sin", "COS", "tan ", "trig", "arctan", "ln", "log", "log_2", "sqrt", "√", "exp"] {
    for (exponent, bracketed) in exponents {
      expect formula_of("{name}{exponent}x") == formula_of("{name}{bracketed} x")
    }
  }
}
