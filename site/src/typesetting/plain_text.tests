import ../calculus/problem { Problem }
import ../formulas/helpers { Scribe, formula_of, texts_of, typed_problems }
import ../formulas/order { canonical }
import ../formulas/parse { parse }

test "formulas are written in a textbook's order, with no spare brackets" {
  (typed, written) = each(
    ("1 + x*2 + x^2", "x^2 + 2x + 1"),
    ("-x^2 + 1", "1 - x^2"),
    ("sin(x) e^x x^2 * -3", "-3x^2 e^x sin(x)"),
    ("(sin(x))^2 + (ln x)^2", "sin^2(x) + (ln(x))^2"),
    ("(sin x)^-1", "(sin(x))^(-1)"),
    ("2^x * 3", "3 * 2^x"),
    ("(1 + x) x", "x(x + 1)"),
    ("sin(x)/x/2", "sin(x)/(2x)"),
    ("sin(?a) ?a + _ #", "#_ + ?a sin(?a)"),
  )
  expect text_of(formula_of(typed)) == written
}

test "what's written reads back as the same formula" (seed: Int) {
  var scribe = Scribe(seed)
  formula = formula_of(scribe.write(3, ["x", "x", "1", "2", "e", "pi", "_", "#", "?a"]))
  expect formula_of(text_of(formula, letter: each('x', 's', 'θ'))) == formula
}

test "a pattern reads back in any letter, even if it has no variable" {
  pattern = formula_of(each("sin(_)", "-_", "_ + #", "e^_", "1/?a", "pi _", "(_ + 1)^#", "x^#"))
  letters = "abcdfghijklmnopqrstuvwxyzABDPSXαθφω".char_list()
  for letter in letters {
    found = parse(text_keeping_letter(pattern, letter))
    expect (canonical(found.formula), found.letter) == (pattern, letter)
  }
}

test "every short problem reads back, however it was spelled" {
  keys: List<Str> = [
    "x ", "0 ", "1 ", "2 ", ".5 ", "e ", "(", ")", "+", "-", "*", "/", "^", "sin", "exp", "√",
    "log_2 ",
  ]
  formulas = typed_problems(texts_of(keys, 4))
  expect formulas.size > 1000
  for formula in formulas { expect formula_of(text_of(formula)) == formula }
}

test "a worked answer keeps its order from line to line" {
  working = Problem(formula_of("cos(1 + t^2) t")).working
  expect working.map(line => spelled(lay_out(line.formula, 't'))) == [
    "d/dt[t] * cos(t^2 + 1) + t * d/dt[cos(t^2 + 1)]",
    "1 * cos(t^2 + 1) + t(-sin(t^2 + 1) * d/dt[t^2 + 1])",
    "1 * cos(t^2 + 1) + t(-sin(t^2 + 1)(d/dt[t^2] + d/dt[1]))",
    "1 * cos(t^2 + 1) + t(-sin(t^2 + 1)(2t + 0))",
  ]
}
