// How an answer's last line is canceled.
import ../checkers/left_to_cancel { is_canceled }
import ../checkers/numeric { expect_the_same_values, is_precise_at, sample_points, value_at }
import ../formulas/helpers { Scribe, formula_of }
import ../typesetting/plain_text { text_of }
import ./problem { Problem }
import ./rules { Method }

fn expect_answer(text: Str, answer: Str) {
  for method in Method.all {
    expect text_of(Problem(formula_of(text), method: method).answer())
      == text_of(formula_of(answer))
  }
}

test "the logarithm of a root is canceled" {
  (text, answer) = each(
    ("ln(sqrt(3x))", "1/(2x)"),
    ("ln(sqrt(x/2))", "1/(2x)"),
    ("ln(sqrt(x^3))", "3/(2x)"),
    ("ln((2x)^(1/3))", "1/(3x)"),
    ("ln(sqrt((1 + x)/(1 - x)))", "1/((1 - x)(x + 1))"),
  )
  expect_answer(text, answer)
}

test "a whole number is canceled, unless it's inside a power" {
  (text, answer) = each(
    ("4 ln(4x + 6)", "8/(2x + 3)"),
    ("sqrt(x^2 + 2x + 6)", "(x + 1)/sqrt(x^2 + 2x + 6)"),
    ("ln(6x^2 + 3 sin(x))", "(4x + cos(x))/(2x^2 + sin(x))"),
    ("sin((2x + 4)/6)", "cos((x + 2)/3)/3"),
    ("1/(4x + 6)", "-4/(4x + 6)^2"),
  )
  expect_answer(text, answer)
}

test "powers of one base are canceled" {
  (text, answer) = each(
    ("x/e^x", "(1 - x)/e^x"),
    ("1/e^x", "-1/e^x"),
    ("e^x/e^-x", "2e^(2x)"),
    ("x/sqrt(e^x)", "(2 - x)/(2 sqrt(e^x))"),
    ("x/e^(pi x)", "(1 - pi x)/e^(pi x)"),
    ("e^(pi x)/e^x", "(pi - 1) e^(pi x - x)"),
    ("ln(x^pi)", "pi/x"),
    ("x^pi/x", "(pi - 1) x^(pi - 2)"),
    ("x/x^pi", "1/x^pi - pi/x^pi"),
    ("x/(1^pi + 1^e)", "1/(1^pi + 1^e)"),
    ("x/x^x", "(1 - x(ln(x) + 1))/x^x"),
    ("x e^2/e^pi", "e^(2 - pi)"),
    ("2x/sqrt(2)", "sqrt(2)"),
    ("1/e^(1 - x)", "1/e^(1 - x)"),
    ("x e^(x + 1)/e^(2x + 2)", "(1 - x)/e^(x + 1)"),
    ("x/2^x", "(1 - x ln(2))/2^x"),
    ("x/e^(x^2 + 1)", "(1 - 2x^2)/e^(x^2 + 1)"),
  )
  expect_answer(text, answer)
}

test "a factor that polynomials hide is canceled" {
  (text, answer) = each(
    ("(x^2 - 4)/(x + 2)", "1"),
    ("(x^2 - 1)/(x - 1)", "1"),
    ("(x^3 - 1)/(x - 1)", "2x + 1"),
    ("(x + 1)/(x^2 - 1)", "-1/(x - 1)^2"),
    ("(x - 1)/(1 - x^2)", "1/(x + 1)^2"),
    ("(x^2/4 - 1/9)/(3x + 2)", "1/12"),
    ("((x + 1)^2 - 4)/(x - 1)", "1"),
    ("ln(x^3 + x^2)", "(3x + 2)/(x^2 + x)"),
    ("sin((x^2 - 1)/(x - 1))", "cos(x + 1)"),
    ("x + (x^2 - 1)/(x - 1)", "2"),
  )
  expect_answer(text, answer)
}

test "so it is if their coefficients hold π or a function, or they're polynomials in one" {
  (text, answer) = each(
    ("(x^2 - pi^2)/(x - pi)", "1"),
    ("(x^2 - 1) sin(x)/(x - 1)", "x cos(x) + sin(x) + cos(x)"),
    ("(e^(2x) - 1)/(e^x - 1)", "e^x"),
    ("ln(e^(2x) + e^x)", "(2e^x + 1)/(e^x + 1)"),
    ("(x - 1)/(sqrt(x) - 1)", "1/(2 sqrt(x))"),
  )
  expect_answer(text, answer)
}

test "a hidden factor is looked for up to degree 100, and by no identity" {
  expect Problem(formula_of("(x^100 - 1)/(x - 1)")).answer().terms().size == 99
  expect_answer("(x^101 - 1)/(x - 1)", "(100x^101 - 101x^100 + 1)/(x - 1)^2")
  expect_answer("ln(x^200 + x^300)", "(300x^100 + 200)/(x^101 + x)")
  expect_answer("ln(tan(x))", "sec(x)^2/tan(x)")
}

test "a root cancels where no sign can be lost" {
  (text, answer) = each(
    ("sqrt(x^3)", "3 sqrt(x)/2"),
    ("sqrt(2x^3)", "3 sqrt(2x)/2"),
    ("sqrt(x^4)", "2x"),
    ("sqrt(x^6)", "3x sqrt(x^2)"),
    ("sqrt((x + 1)^3)", "3 sqrt(x + 1)/2"),
    ("x/sqrt(2x)", "1/(2 sqrt(2x))"),
    ("(x^2 - 1)/sqrt(x + 1)", "(3x + 1)/(2 sqrt(x + 1))"),
    ("(x + 1)/sqrt(x^2 - 1)", "-1/((x - 1) sqrt(x^2 - 1))"),
    ("1/sqrt(x^2)", "-1/(x sqrt(x^2))"),
    ("(3x)^20/x", "171(3x)^18"),
  )
  expect_answer(text, answer)
}

test "the root of a square keeps its sign" {
  expect value_at(Problem(formula_of("sqrt(x^2)")).answer(), -2.0) == -1.0
}

// The last line has to have the value of the line above it wherever that has one.
fn expect_a_canceled_answer(text: Str) {
  for method in Method.all {
    problem = Problem(formula_of(text), method: method)
    (last, answer) = (problem.working[problem.working.size - 1].formula, problem.answer())
    if not sample_points.any(x => is_precise_at(last, x)) { continue }

    expect (text, text_of(answer), is_canceled(answer)) == (text, text_of(answer), true)
    expect_the_same_values(last, answer)
  }
}

// Many of these have something in common, and some are negative at some of the points.
const pieces: List<Str> = [
  "x", "2x", "x^2", "x^3", "x + 1", "1 - x", "2x + 2", "x^2 - 1", "x^2 + x", "x^3 - 1", "(x + 1)^2",
  "x/2 - 1/2", "1 + 1/x", "e^x", "e^(2x)", "e^-x", "e^(pi x)", "e^(x + 1)", "e^(2x + 2)", "2^x",
  "x^6", "-x^3", "x^x", "x^pi", "sqrt(2)", "2", "6",
]

test "an answer is canceled and keeps its value, whatever two pieces are combined" {
  set_time_limit(2m)
  form = each(
    "(A)/(B)",
    "ln((A)(B))",
    "sqrt(A)/(B)",
    "(A)/(B)^(1/3)",
    "ln(sqrt((A)/(B)))",
    "(A) sin(x)/(B)",
    "e^((A)/(B))",
  )
  for a in pieces {
    for b in pieces {
      expect_a_canceled_answer(form.replace("A", a).replace("B", b))
    }
  }
}

test "so is the answer to a random formula" (seed: Int) {
  var scribe = Scribe(seed)
  leaves = pieces.map(piece => "({piece})")
  expect_a_canceled_answer(scribe.write(2, leaves.map(it => it[..])))
  expect_a_canceled_answer(scribe.write(3, ["x", "x", "x", "2", "3", "4"]))
}

test "a textbook's quotients and logarithms end as its answer key does" {
  (text, answer) = each(
    ("x/sqrt(x^2 + 1)", "1/(x^2 + 1)^(3/2)"),
    ("sqrt(1 - x^2)/x", "-1/(x^2 sqrt(1 - x^2))"),
    ("ln(x + sqrt(x^2 + 1))", "1/sqrt(x^2 + 1)"),
    ("ln(sec x + tan x)", "sec(x)"),
    ("(x + 1)^3/(x - 1)^2", "(x + 1)^2 (x - 5)/(x - 1)^3"),
  )
  expect_answer(text, answer)
}

test "a number's root cancels against that number, but not against a multiple or inside a sum" {
  (text, answer) = each(
    ("x sqrt(2)/2", "1/sqrt(2)"),
    ("x sqrt(3)/6", "sqrt(3)/6"),
    ("(x^2 - 2)/(x - sqrt(2))", "(x^2 - 2x sqrt(2) + 2)/(x - sqrt(2))^2"),
  )
  expect_answer(text, answer)
}

test "a root of a root, or of a fractional power, may not cancel" {
  expect_answer("sqrt(x sqrt(x))", "3 sqrt(x)/(4 sqrt(x^(3/2)))")
  expect_answer("sqrt(x)/sqrt(sqrt(x))", "sqrt(sqrt(x))/(4x)")
}

test "the root of an exponential cancels in any base, but is only collected in base e" {
  expect_answer("sqrt(e^(2x)) + e^x", "2e^x")
  expect_answer("sqrt(2^(2x)) + 2^x", "(2^x + sqrt(2^(2x))) ln(2)")
  expect_answer("sqrt(2^x)/2^x", "-ln(2)/(2 * 2^(x/2))")
}

test "an answer that divides by zero isn't tidied, unless the working has dropped that part" {
  expect_answer("x + 1/(1 - 1)", "1")

  problem = Problem(formula_of("x^2/(1 - 1)"))
  expect problem.answer() == problem.working[problem.working.size - 1].formula
  expect text_of(problem.answer()) == "2x * 1/(1 - 1)"
}
