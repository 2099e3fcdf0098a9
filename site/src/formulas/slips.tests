import ./formula { Function }
import ./helpers { formula_of, texts_of }
import ./parse { parse }
import ./tokens { Mistake }

const bare_exponent = Mistake {
  message: "Put brackets around the whole exponent, as in e^(2x) or e^(2)x.",
}

// Places where a product can stand, as the P.
const settings: List<Str> = ["P", "1 - P + 1", "(P)^2", "sin(P)", "2^(P)", "1/(3 * P)", "y = P"]

// Ways to write an exponent, and the same with brackets.
const exponents: List<(Str, Str)> = [
  ("^2", "^(2)"), ("^10", "^(10)"), ("^0.5", "^(1/2)"), ("^.25", "^(1/4)"), ("^#", "^(#)"),
  ("^-2", "^(-2)"), ("^−1.5", "^(-3/2)"), ("^-#", "^(-#)"), ("^+2", "^(2)"), ("**2", "^(2)"),
  (" ^ - 3", "^(-3)"),
]

test "an exponent ends at a space, a bracket or a name, but can't run into the variable" {
  variable = each("x", "T", "θ", "theta")
  setting = each(0..settings.size)
  for base in [
    "e",
    "3",
    "pi",
    variable,
    "(1 + {variable})",
    "sin({variable})",
    "ln 2",
    "_",
    "2^3",
  ] {
    for (exponent, bracketed) in exponents {
      typed = settings[setting].replace("P", "{base}{exponent}R")
      plain = settings[setting].replace("P", "{base}{bracketed} * R")
      for rest in [variable, "{variable}^2", "{variable} sin {variable}"] {
        expect parse(typed.replace("R", rest)) fails bare_exponent
      }

      for rest in [" {variable}", "({variable})", "e^{variable}", "sin {variable}", "pi", "?a"] {
        expect formula_of(typed.replace("R", rest)) == formula_of(plain.replace("R", rest))
      }
    }
  }
}

test "an exponent that's raised or in brackets shows where it ends" {
  for exponent in ["²", "¹⁰", "^(2)", `^{-2}`, "^[#]"] {
    expect formula_of("e{exponent}x") == formula_of("e{exponent} * x")
  }
}

test "an exponent on a function's name can run into its argument" {
  for name in ["sin", "COS", "tan ", "trig", "arctan", "ln", "log", "log_2", "sqrt", "√", "exp"] {
    for (exponent, bracketed) in exponents {
      expect formula_of("{name}{exponent}x") == formula_of("{name}{bracketed} x")
    }
  }
}

const trailing_number = Mistake {
  message: "That number needs a sign before it. Write x^2 for a power, or x*2 for a product.",
}

const spaced_numbers = Mistake {
  message: "I found two numbers in a row. Write 10000 with no space, 2 1/2 as 5/2, or 2*3 for a product.",
}

const root_index = Mistake {
  message: "Write a root as a power, such as x^(1/3) for a cube root. For √3, write sqrt(3).",
}

const numbers: List<Str> = ["2", "000", "12", "0.5", ".25"]

// Tries each number after `left`, which a product with a * would read without any doubt.
fn expect_before_a_number(left: Str, refusal: Mistake?) {
  for setting in settings {
    for number in numbers {
      for (rest, has_exponent) in [
        ("", false), ("x", false), ("/2 x", false), ("^x", true), (" ^ 3", true), ("²", true),
      ] {
        typed = setting.replace("P", "{left}{number}{rest}")
        if refusal is some(mistake) and not has_exponent {
          expect parse(typed) fails mistake
        } else {
          expect formula_of(typed) == formula_of(setting.replace("P", "{left} * {number}{rest}"))
        }
      }
    }
  }
}

test "a number can't come straight after the variable, e or a bracket, unless it has an exponent" {
  left = each("x", "3x", "e", "1E", "e^x", "sin x", "(x + 1)", "[x]", `e^{x}`, "x^(2)", "ln(x)")
  expect_before_a_number(left, trailing_number)
  expect_before_a_number("{left} ", none)
}

test "a number can come straight after π, a blank or a superscript" {
  expect_before_a_number(each("pi", "π", "_", "#", "x²", "x^#"), none)
}

test "a number can't follow another, unless that's an exponent or it has one" {
  gap = each(" ", "   ")
  for left in ["10", "2.5", "x + 2", "x - 2", "x/2", "x^2 3", "x^1/2"] {
    expect_before_a_number("{left}{gap}", spaced_numbers)
  }

  for left in ["x^2", "x^-2", "x ** 0.5", "x²", "2^3^4", "#", "exp^2"] {
    expect_before_a_number("{left}{gap}", none)
  }
}

test "a number can begin any function's argument, but the rest of that is checked" {
  function = each(
    "sin",
    "sec",
    "exp",
    "√",
    "ln ",
    "sin^2 ",
    "sin²",
    "sin^(2)",
    `tan^{-1}`,
    "cos^e",
    "cos^x",
    "log_2 ",
    `log_{2}`,
    "log_(10) ",
    "log_2^3 ",
  )
  for number in numbers {
    expect formula_of("{function}{number}x") == formula_of("{function}({number}x)")
    expect parse("{function}{number} 3x") fails spaced_numbers
    expect parse("{function}{number}x2") fails trailing_number
  }
}

test "square brackets after a root can hold anything but a whole number" (whole: u16) {
  for root in ["sqrt", "SQRT", "√", "2 + x√"] {
    for rest in ["", "x", "(x)", ` {x + 1}`] {
      for index in ["{whole}", " {whole} ", "{whole}.0"] {
        expect parse("{root}[{index}]{rest}") fails root_index
        expect formula_of("{root}\{{index}}{rest}") == formula_of("{root}({whole}){rest}")
      }

      for inside in ["", "x", "{whole}x", "{whole}.5", "{whole} + x", "{whole}^2", "pi", "#"] {
        expect formula_of("{root}[{inside}]{rest}") == formula_of("{root}({inside}){rest}")
      }
    }
  }
}

test "an exponent with π in it can't run into the variable" {
  expect parse(each("e^πt", "e^pix", "e^-πx", "e^2πt")) fails bare_exponent
}

const lost_superscript = Mistake {
  message: "That looks like an inverse. Write arcsin(x), arccos(x) or arctan(x), or else put the argument in brackets.",
}

test "an inverse that has lost its superscript is refused" {
  expect parse(each("tan−1 x", "sin-1(x)", "cos -1x")) fails lost_superscript
}

test "what only looks like a run-in exponent or a lost superscript is read" {
  (typed, plain) = each(
    ("e^π x", "(e^pi) * x"),
    ("x^π", "x^(pi)"),
    ("x^2π", "(x^2) * pi"),
    ("tan^-1 x", "arctan(x)"),
    ("sin -x", "sin(-x)"),
    ("sin -10x", "sin(-10x)"),
    ("sin -1.5x", "sin(-3x/2)"),
    ("sin(-1)x", "x * sin(-1)"),
    ("ln(x + 1)^2", "(ln(x + 1))^2"),
  )
  expect formula_of(typed) == formula_of(plain)
}

// Every run of up to three numbers and πs, with no two numbers side by side.
const runs: List<Text> = texts_of(["2", "π", "pi"], 3)
  .filter(run => not run.is_empty() and not run.contains("22"))
  .flat_map(run => [copy run, run.replace("2", "0.5")])

test "no run of numbers and π after a ^ can touch the variable, unless it's on a function's name" {
  caret = each("^", "^-", "**", " ^ ")
  for setting in settings {
    for run in runs {
      for base in ["e", "3", "t", "(t + 1)", "sin(t)", "sin 2", "2^3"] {
        power = setting.replace("P", "{base}{caret}{run}R")
        expect parse(power.replace("R", "t")) fails bare_exponent
        for rest in [" t", " πt", "*t", "(t)", "²t", "sin t"] {
          expect parse(power.replace("R", rest)) succeeds
        }
      }

      for name in ["sin", "arctan", "ln", "log_2", "√", "exp"] {
        on_name = setting.replace("P", "{name}{caret}{run}R")
        expect formula_of(on_name.replace("R", "t")) == formula_of(on_name.replace("R", " t"))
      }
    }
  }
}

test "a function's name can be followed by any negative number, but a trig function's not by -1" {
  minus = each("-", "−", "–", " -", " - ")
  for name in Function.all.map(it => Text(it.name)) + ["Tan", "log", "log_2", "exp"] {
    is_trig = name is "sin" | "cos" | "tan" | "sec" | "csc" | "cot" | "trig" | "Tan"
    for setting in settings {
      for rest in ["", "x", " x", "(x)", " (2x + 1)", " sqrt(x)", "/x", " + x"] {
        typed = setting.replace("P", "{name}N{rest}")
        if is_trig {
          expect parse(typed.replace("N", "{minus}1")) fails lost_superscript
        } else {
          expect parse(typed.replace("N", "{minus}1")) succeeds
        }

        for other in ["M2", "M10", "M1.5", "M.1", "Mx", " 1", "(M1)", "^2M1", "²M1", " x M1"] {
          expect parse(typed.replace("N", other.replace("M", minus))) succeeds
        }
      }
    }
  }
}

test "an inverse's own name may take -1, and a root may take square brackets after a space" {
  expect formula_of("x arcsin -1") == formula_of("x * arcsin(-1)")
  expect formula_of("sqrt [3](x)") == formula_of("x * sqrt(3)")
}
