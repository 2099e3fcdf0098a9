// How an answer's last line is tidied and canceled. Tidying alone comes first, then answers that
// were worked by hand, and then sweeps that are judged by the checkers.
import ../calculus/problem { Problem }
import ../calculus/rules { Method }
import ../checkers/left_to_cancel { is_canceled }
import ../checkers/numeric {
  are_close, expect_the_same_values, has_uncollected_terms, is_precise_at, is_tame_at,
  sample_points, slope_at, value_at,
}
import ../formulas/formula { Formula }
import ../formulas/helpers { Scribe, formula_of }
import ../typesetting/plain_text { text_of }
import ./fraction { DividesByZero, TooLarge }
import ./tidy { tidy_or_fail, tidy_or_keep }

test "tidying writes a formula as a textbook would" {
  (untidy, tidied) = each(
    ("3 * cos(x^2) * 2x", "6x cos(x^2)"),
    ("x * x^2 + 0 * sin(x)", "x^3"),
    ("2(x + 1) + 3(x - 1)", "5x - 1"),
    ("(x^2 + 1 - x * 2x)/(x^2 + 1)^2", "(1 - x^2)/(x^2 + 1)^2"),
    ("(x^2 e^x - 2x e^x)/(x^2)^2", "(x - 2) e^x/x^3"),
    ("((x + 1)/(2 sqrt x) - sqrt x)/(x + 1)^2", "(1 - x)/(2 sqrt(x) (x + 1)^2)"),
    ("2x/(2 sqrt(x^2 + 1))", "x/sqrt(x^2 + 1)"),
    ("e^x/(1 + (e^x)^2)", "e^x/(1 + e^(2x))"),
    ("(0 - 7 * 4x(x^2 - 1))/(x^2 - 1)^4", "-28x/(x^2 - 1)^3"),
    ("((x + 1)^2 - 2x(x + 1))/(x + 1)^4", "(1 - x)/(x + 1)^3"),
    ("2x e^(2x) + 2x^2 e^(2x)", "2x(x + 1) e^(2x)"),
    ("3x^2 + 10x", "3x^2 + 10x"),
    ("-2x^-3", "-2/x^3"),
    ("5(2x + 1)^4 * 2", "10(2x + 1)^4"),
    ("sqrt(x^2)", "sqrt(x^2)"),
  )
  expect tidy_or_keep(formula_of(untidy)) == formula_of(tidied)
}

test "like terms are collected, however they're written" {
  (untidy, tidied) = each(
    ("(x + 1) * 1 + x", "2x + 1"),
    ("3(x + sin x + cos x) + x", "4x + 3 sin x + 3 cos x"),
    ("e^x e^x + e^(2x)", "2e^(2x)"),
    ("e^x e^(2x) - e^(3x) + x", "x"),
    ("e^x e^-x + 1", "2"),
    ("e^(x + 1) e^(x + 1) - e^(2x + 2) + x", "x"),
    ("sqrt(2x) + x/sqrt(2x)", "3 sqrt(2x)/2"),
    ("sqrt(x + 1) sqrt(x + 1) + x", "2x + 1"),
  )
  expect tidy_or_keep(formula_of(untidy)) == formula_of(tidied)
}

test "terms that aren't alike are kept apart" {
  formula = formula_of(each("sqrt(x^2) + x", "e^x + e^(2x)", "2^x + 3^x", "3(x + sin x) + cos x"))
  expect tidy_or_keep(formula) == formula
}

test "tidying leaves alone what's too large, or divides by zero" {
  formula = formula_of(each("999999999 * 999999999x", "9^999999999", "x/(1 - 1)"))
  expect tidy_or_keep(formula) == formula
}

test "tidying never changes a value" (seed: Int) {
  var scribe = Scribe(seed)
  formula = formula_of(scribe.write(3, ["x", "x", "2", "3"]))
  tidied = tidy_or_keep(formula)
  for x in sample_points {
    if is_tame_at(formula, x) { expect are_close(value_at(formula, x), value_at(tidied, x)) }
  }
}

test "tidying says whether it met a zero below a bar or too large a number" {
  expect tidy_or_fail(formula_of(each("x/(1 - 1)", "(x - x)^-2"))) fails DividesByZero {}
  expect tidy_or_fail(:number(1_000_000_001)) fails TooLarge {}
}

fn expect_answer(text: Str, answer: Str) {
  for method in Method.all {
    expect text_of(Problem(formula_of(text), method: method).answer())
      == text_of(formula_of(answer))
  }
}

test "a textbook's quotients and logarithms end as its answer key does" {
  (text, answer) = each(
    ("x/sqrt(x^2 + 1)", "1/(x^2 + 1)^(3/2)"),
    ("sqrt(1 - x^2)/x", "-1/(x^2 sqrt(1 - x^2))"),
    ("ln(x + sqrt(x^2 + 1))", "1/sqrt(x^2 + 1)"),
    ("ln(sec x + tan x)", "sec(x)"),
    ("(x + 1)^3/(x - 1)^2", "(x + 1)^2 (x - 5)/(x - 1)^3"),
  )
  expect_answer(text, answer)
}

test "the logarithm of a root is canceled" {
  (text, answer) = each(
    ("ln(sqrt(3x))", "1/(2x)"),
    ("ln(sqrt(x/2))", "1/(2x)"),
    ("ln(sqrt(x^3))", "3/(2x)"),
    ("ln((2x)^(1/3))", "1/(3x)"),
    ("ln(sqrt((1 + x)/(1 - x)))", "1/((1 - x)(x + 1))"),
  )
  expect_answer(text, answer)
}

test "a whole number is canceled, unless it's inside a power" {
  (text, answer) = each(
    ("4 ln(4x + 6)", "8/(2x + 3)"),
    ("sqrt(x^2 + 2x + 6)", "(x + 1)/sqrt(x^2 + 2x + 6)"),
    ("ln(6x^2 + 3 sin(x))", "(4x + cos(x))/(2x^2 + sin(x))"),
    ("sin((2x + 4)/6)", "cos((x + 2)/3)/3"),
    ("1/(4x + 6)", "-4/(4x + 6)^2"),
  )
  expect_answer(text, answer)
}

test "powers of one base are canceled" {
  (text, answer) = each(
    ("x/e^x", "(1 - x)/e^x"),
    ("1/e^x", "-1/e^x"),
    ("e^x/e^-x", "2e^(2x)"),
    ("x/sqrt(e^x)", "(2 - x)/(2 sqrt(e^x))"),
    ("x/e^(pi x)", "(1 - pi x)/e^(pi x)"),
    ("e^(pi x)/e^x", "(pi - 1) e^(pi x - x)"),
    ("ln(x^pi)", "pi/x"),
    ("x^pi/x", "(pi - 1) x^(pi - 2)"),
    ("x/x^pi", "1/x^pi - pi/x^pi"),
    ("x/(1^pi + 1^e)", "1/(1^pi + 1^e)"),
    ("x/x^x", "(1 - x(ln(x) + 1))/x^x"),
    ("x e^2/e^pi", "e^(2 - pi)"),
    ("2x/sqrt(2)", "sqrt(2)"),
    ("1/e^(1 - x)", "1/e^(1 - x)"),
    ("x e^(x + 1)/e^(2x + 2)", "(1 - x)/e^(x + 1)"),
    ("x/2^x", "(1 - x ln(2))/2^x"),
    ("x/e^(x^2 + 1)", "(1 - 2x^2)/e^(x^2 + 1)"),
  )
  expect_answer(text, answer)
}

test "a factor that polynomials hide is canceled" {
  (text, answer) = each(
    ("(x^2 - 4)/(x + 2)", "1"),
    ("(x^2 - 1)/(x - 1)", "1"),
    ("(x^3 - 1)/(x - 1)", "2x + 1"),
    ("(x + 1)/(x^2 - 1)", "-1/(x - 1)^2"),
    ("(x - 1)/(1 - x^2)", "1/(x + 1)^2"),
    ("(x^2/4 - 1/9)/(3x + 2)", "1/12"),
    ("((x + 1)^2 - 4)/(x - 1)", "1"),
    ("ln(x^3 + x^2)", "(3x + 2)/(x^2 + x)"),
    ("sin((x^2 - 1)/(x - 1))", "cos(x + 1)"),
    ("x + (x^2 - 1)/(x - 1)", "2"),
  )
  expect_answer(text, answer)
}

test "a hidden factor is canceled in polynomials that hold π, a function, a root or eˣ" {
  (text, answer) = each(
    ("(x^2 - pi^2)/(x - pi)", "1"),
    ("(x^2 - 1) sin(x)/(x - 1)", "x cos(x) + sin(x) + cos(x)"),
    ("(e^(2x) - 1)/(e^x - 1)", "e^x"),
    ("ln(e^(2x) + e^x)", "(2e^x + 1)/(e^x + 1)"),
    ("(x - 1)/(sqrt(x) - 1)", "1/(2 sqrt(x))"),
  )
  expect_answer(text, answer)
}

test "a hidden factor is looked for up to degree 100, and by no identity" {
  expect Problem(formula_of("(x^100 - 1)/(x - 1)")).answer().terms().size == 99
  expect_answer("(x^101 - 1)/(x - 1)", "(100x^101 - 101x^100 + 1)/(x - 1)^2")
  expect_answer("ln(x^200 + x^300)", "(300x^100 + 200)/(x^101 + x)")
  expect_answer("ln(tan(x))", "sec(x)^2/tan(x)")
}

test "a root cancels where no sign can be lost" {
  (text, answer) = each(
    ("sqrt(x^3)", "3 sqrt(x)/2"),
    ("sqrt(2x^3)", "3 sqrt(2x)/2"),
    ("sqrt(x^4)", "2x"),
    ("sqrt(x^6)", "3x sqrt(x^2)"),
    ("sqrt((x + 1)^3)", "3 sqrt(x + 1)/2"),
    ("x/sqrt(2x)", "1/(2 sqrt(2x))"),
    ("(x^2 - 1)/sqrt(x + 1)", "(3x + 1)/(2 sqrt(x + 1))"),
    ("(x + 1)/sqrt(x^2 - 1)", "-1/((x - 1) sqrt(x^2 - 1))"),
    ("1/sqrt(x^2)", "-1/(x sqrt(x^2))"),
    ("(3x)^20/x", "171(3x)^18"),
  )
  expect_answer(text, answer)
}

test "the root of a square keeps its sign" {
  expect value_at(Problem(formula_of("sqrt(x^2)")).answer(), -2.0) == -1.0
}

test "a number's root cancels against that number, but not against a multiple or inside a sum" {
  (text, answer) = each(
    ("x sqrt(2)/2", "1/sqrt(2)"),
    ("x sqrt(3)/6", "sqrt(3)/6"),
    ("(x^2 - 2)/(x - sqrt(2))", "(x^2 - 2x sqrt(2) + 2)/(x - sqrt(2))^2"),
  )
  expect_answer(text, answer)
}

test "a root of a root, or of a fractional power, may not cancel" {
  expect_answer("sqrt(x sqrt(x))", "3 sqrt(x)/(4 sqrt(x^(3/2)))")
  expect_answer("sqrt(x)/sqrt(sqrt(x))", "sqrt(sqrt(x))/(4x)")
}

test "the root of an exponential cancels in any base, but is only collected in base e" {
  expect_answer("sqrt(e^(2x)) + e^x", "2e^x")
  expect_answer("sqrt(2^(2x)) + 2^x", "(2^x + sqrt(2^(2x))) ln(2)")
  expect_answer("sqrt(2^x)/2^x", "-ln(2)/(2 * 2^(x/2))")
}

test "a piece that would take a number over a billion stays, and the rest is tidied" {
  (text, answer) = each(
    ("(x/100)^5", "(x/100)^4/20"),
    ("(3x)^20", "60(3x)^19"),
    ("sin((3x)^20)", "60(3x)^19 cos((3x)^20)"),
    ("x(x/100)^5", "6(x/100)^5"),
    ("(3x)^20 + (3x)^2 + 5x^2", "60(3x)^19 + 28x"),
    ("99999 sin(99998x)", "99999 * 99998 cos(99998x)"),
  )
  expect_answer(text, answer)
}

test "an answer that divides by zero isn't tidied, unless the working has dropped that part" {
  expect_answer("x + 1/(1 - 1)", "1")

  problem = Problem(formula_of("x^2/(1 - 1)"))
  expect problem.answer() == problem.working[problem.working.size - 1].formula
  expect text_of(problem.answer()) == "2x * 1/(1 - 1)"
}

test "an answer is right and has its like terms collected, whatever two pieces are combined" {
  set_time_limit(120s)
  alike: List<Str> = [
    "x", "x^2", "x + 1", "(x + 1)^2", "2x - 1", "e^x", "e^(2x)", "e^-x", "e^(x + 1)", "e^(x/2)",
    "e^x + 1", "e^(2x) - e^-x", "sqrt(x)", "sqrt(x + 1)", "sqrt(2x)", "2^x", "(x^2 + 1)^(1/3)",
    "x^x",
  ]
  form = each("(A)*(B)", "(A)/(B)", "(A)/(1 + B)", "(A)*(A + B)", "(A)*(B) + A")
  for text in alike.flat_map(a => alike.map(b => form.replace("A", a).replace("B", b))) {
    problem = Problem(formula_of(text))
    answer = problem.answer()
    expect (text, has_uncollected_terms(answer)) == (text, false)
    expect slope_at(problem.formula, 0.81) is some(slope)
      and are_close(slope, value_at(answer, 0.81))
  }
}

// The last line has to have the value of the line above it wherever that has one.
fn expect_a_canceled_answer(text: Str) {
  for method in Method.all {
    problem = Problem(formula_of(text), method: method)
    (last, answer) = (problem.working[problem.working.size - 1].formula, problem.answer())
    if not sample_points.any(x => is_precise_at(last, x)) { continue }

    expect (text, text_of(answer), is_canceled(answer)) == (text, text_of(answer), true)
    expect_the_same_values(last, answer)
  }
}

// Many of these have something in common, and some are negative at some of the points.
const pieces: List<Str> = [
  "x", "2x", "x^2", "x^3", "x + 1", "1 - x", "2x + 2", "x^2 - 1", "x^2 + x", "x^3 - 1", "(x + 1)^2",
  "x/2 - 1/2", "1 + 1/x", "e^x", "e^(2x)", "e^-x", "e^(pi x)", "e^(x + 1)", "e^(2x + 2)", "2^x",
  "x^6", "-x^3", "x^x", "x^pi", "sqrt(2)", "2", "6",
]

test "an answer is canceled and keeps its value, whatever two pieces are combined" {
  set_time_limit(2m)
  form = each(
    "(A)/(B)",
    "ln((A)(B))",
    "sqrt(A)/(B)",
    "(A)/(B)^(1/3)",
    "ln(sqrt((A)/(B)))",
    "(A) sin(x)/(B)",
    "e^((A)/(B))",
  )
  for a in pieces {
    for b in pieces {
      expect_a_canceled_answer(form.replace("A", a).replace("B", b))
    }
  }
}

test "the answer to a random formula is canceled and keeps its value" (seed: Int) {
  var scribe = Scribe(seed)
  leaves = pieces.map(piece => "({piece})")
  expect_a_canceled_answer(scribe.write(2, leaves.map(it => it[..])))
  expect_a_canceled_answer(scribe.write(3, ["x", "x", "x", "2", "3", "4"]))
}

// Whether some arithmetic that stays within a billion has been left undone.
fn has_undone_arithmetic(formula: Formula) -> Bool {
  numbers = formula.parts().filter_map(part => if part is :number(n) { n } else { none }).sorted()
  is_undone = match formula {
    :number(value) => value > 1_000_000_000
    :sum(terms) => numbers.has(0) or terms.any(it => it is :sum(_))
    :product([:minus, :number(1) | :quotient(_, _)]) => false
    :product(factors) => numbers is [0 | 1, ..]
      or (numbers is [a, b, ..] and a * b <= 1_000_000_000)
      or factors.any(it => it is :product(_) | :quotient(_, _))
    :quotient(:number(0), _) | :quotient(_, :number(1)) | :power(_, :number(0 | 1)) => true
    else => false
  }

  is_undone or formula.parts().any(has_undone_arithmetic)
}

const large_pieces: List<Str> = [
  "((3x)^20)", "((x/100)^5)", "((10x)^9)", "(7^11)", "99999", "99998", "999999999", ".00005",
  "(x^999999999)",
]

test "however large its numbers, an answer is tidied and keeps its value" (seed: Int) {
  var scribe = Scribe(seed)
  problem = Problem(formula_of(scribe.write(2, large_pieces + ["x", "x", "x", "x", "2", "3"])))
  (last, answer) = (problem.working[problem.working.size - 1].formula, problem.answer())
  if not sample_points.any(x => is_precise_at(last, x)) { return }

  expect (text_of(answer), has_undone_arithmetic(answer)) == (text_of(answer), false)
  expect_the_same_values(last, answer)
}
