import ./helpers { formula_of }

const x = Formula.variable
const square = Formula.power(x, :number(2))

test "powers bind tightest, then products, then sums" {
  expect parse("sin(x^2)").formula == :call(:sin, square)
  expect parse("1 - 3x^2").formula == :sum([:number(1), :product([:minus, :number(3), square])])
  expect parse("e^-x^2").formula == :power(:e, :product([:minus, square]))
  expect parse("2x/3 + 1").formula
    == :sum([:quotient(:product([:number(2), x]), :number(3)), :number(1)])
}

test "the different spellings of a formula are read alike" {
  (typed, plain) = each(
    ("sin x^2", "sin(x^2)"),
    ("sin 2x cos x", "sin(2*x) * cos(x)"),
    ("sin 2 pi x", "sin(2*pi*x)"),
    ("sin -0.5x", "sin(-x/2)"),
    ("sin x e^x", "e^x * sin(x)"),
    ("sin^2 x", "(sin(x))^2"),
    ("sin^2x", "(sin(x))^2"),
    ("tan^-1x", "arctan(x)"),
    ("x^2e^x", "(x^2) * (e^x)"),
    ("x^2(x + 1)", "(x^2) * (x + 1)"),
    ("e^2 x", "(e^2) * x"),
    ("e²x", "(e^2) * x"),
    ("x 2", "2x"),
    ("x*2", "2x"),
    ("x2^x", "x * (2^x)"),
    ("sin2x", "sin(2x)"),
    ("sqrt[x^2 + 1]", "(x^2 + 1)^(1/2)"),
    ("log10 x", "ln(10x)"),
    ("sin x/2", "sin(x)/2"),
    ("√2 x", "sqrt(2x)"),
    ("sinh(_)", "sin(h) * _"),
    ("sin(x)^2", "(sin(x))^2"),
    ("Sin²(3θ)", "(sin(3*theta))^2"),
    ("tan^-1(x)", "arctan(x)"),
    ("exp(2x)", "e^(2*x)"),
    ("exp(x)^2", "(e^x)^2"),
    ("exp 2x", "e^(2x)"),
    ("exp(.5)", "e^(1/2)"),
    ("√x · log x", "x^(1/2) * ln(x)"),
    ("log 2x", "ln(2x)"),
    ("log2x", "ln(2x)"),
    ("log2 (x)", "ln(2x)"),
    ("log_2x", "ln(x)/ln(2)"),
    ("log_2.0 3x", "ln(3x)/ln(2)"),
    ("log_2^3 x", "(ln(x)/ln(2))^3"),
    ("log_ 2", "2 ln(_)"),
    ("log _2", "2 ln(_)"),
    ("sin(log_)+log_²-log_-x", "sin(ln(_)) + ln(_^2) - ln(_) - x"),
    ("log2(x) x", "x log2(x)"),
    ("x**12 − 0.75", "x¹² - 3/4"),
    ("1/x * sin(x)", "sin(x) * 1/x"),
    ("f(t) = t^2", "x^2"),
    ("d/dx [x^2 + 1]", "x^2 + 1"),
  )
  expect formula_of(typed) == formula_of(plain)
}

const coefficients: List<Str> = ["2", "-3", "0.5", "pi", "2pi", "#"]

test "an argument with a coefficient needs no brackets, however the rest of it is spelled" {
  inside = each("x", "_", "2x - 1", "sin 2(x + 1)")
  function = each("sin", "cos^2", "tan^-1", "arcsin", "trig", "ln", "log", "log_2", "exp")
  for coefficient in coefficients {
    for rest in [
      "x", "x^2", "?a", "e^(U)", "exp(U)", "√x", "sqrt(U)", "(U + x)", " [U + x]^2",
      "(U + x)^(1/2)",
    ] {
      argument = coefficient + rest.replace("U", inside)
      for after in ["", " + 1", " cos x", " (x + 1)", "/x"] {
        expect formula_of("{function} {argument}{after}")
          == formula_of("{function}({argument}){after}")
      }
    }
  }
}

test "a function of a number can still be a coefficient itself" {
  (typed, plain) = each(
    ("ln 2 sin x", "ln(2) sin(x)"),
    ("ln 2 log_3 x", "ln(2) log_3(x)"),
    ("ln 2 * (x + 1)", "ln(2) (x + 1)"),
    ("√2(x + 1)", "sqrt(2) (x + 1)"),
    ("√2√x", "sqrt(2) sqrt(x)"),
    ("√2 sin x", "sqrt(2) sin(x)"),
  )
  expect formula_of(typed) == formula_of(plain)
}

test "a half-typed formula has blanks for what's missing" {
  (typed, whole) = each(
    ("", "_"),
    ("sin", "sin(_)"),
    ("sin(x^", "sin(x^_)"),
    ("ln() +", "ln(_) + _"),
    ("/x", "_/x"),
    ("d/dx", "_"),
    ("d/dθ ", "_"),
    ("log_", "ln(_)"),
    ("log_(", "ln(_) _"),
    ("log_(10", "ln(_)/ln(10)"),
  )
  expect formula_of(typed) == formula_of(whole)
}

test "mistakes are explained" {
  (typed, message) = each(
    ("x)", "There’s a “)” with no “(” before it."),
    (
      "x + y",
      "I found two variables, x and y. Check the names of your functions, or write ?a for a blank.",
    ),
    ("x!", "I can’t read “!”."),
    ("1.2.3", "“1.2.3” isn’t a number."),
    ("1234567890", "A number can have up to 9 digits."),
    (".1234567891", "A number can have up to 9 digits."),
    ("x/0", "That divides by zero."),
    ("x/-0", "That divides by zero."),
    ("sin(1/(0/x))", "That divides by zero."),
    ("sec^-1 x", "I only know the inverses of sin, cos and tan."),
    ("log_2^-1 x", "I only know the inverses of sin, cos and tan."),
    ("log_1234567890 x", "A number can have up to 9 digits."),
  )
  expect parse(typed) fails Mistake { message }
}

test "a formula has a longest length" {
  expect parse("(".repeat(59) + "2x" + ")".repeat(59)).formula == :product([:number(2), x])
  expect parse("x".repeat(121)) fails Mistake { .. }
}

test "no text makes the reader panic" (picks: List<u8>, other: Text) {
  keys = [
    "x", "2", ".", "(", ")", "+", "-", "*", "/", "^", "sin", "exp", "?", "_", "²", "=", "θ", "d/d",
    " ", "log", "log_", "'",
  ]
  _ = parse(picks.map(pick => keys[pick % keys.size]).join("")) catch _ {}
  _ = parse(other) catch _ {}
}
