import ../calculus/rules { Rule }
import ../checkers/left_to_cancel { is_canceled, shares_a_polynomial }
import ../checkers/needed_rules { expect_just_the_needed_rules }
import ../checkers/numeric { are_close, has_uncollected_terms, sample_points, slope_at, value_at }
import ../formulas/helpers { formula_of, width_of }
import ../typesetting/layout { lay_out }
import ../typesetting/plain_text { spelled, text_of }

test "the bank has the classics, and nothing that simplifies away" {
  formulas = Set.of(generate().map(problem => problem.formula))
  for text in [
    "sin(x^2)", "x^2 e^x", "ln(x^2+1)", "x/(x+1)", "sqrt(1-x^2)", "e^(3x)", "x ln(x)", "x^-3",
  ] {
    expect formulas.has(formula_of(text))
  }

  for text in ["ln(e^x)", "sqrt(x^2)", "sin(x) sin(x)", "(x+1)/(x+1)", "x sqrt(x)", "(e^x)^2"] {
    expect not formulas.has(formula_of(text))
  }
}

test "the bank has 2,472 problems, and no quotient or product that collapses" {
  formulas = Set.of(generate().map(problem => problem.formula))
  collapsing: List<Str> = [
    "sin(x) csc(x)", "cos(x) sec(x)", "tan(x) cot(x)", "(x - 1)/(1 - x)", "(1 - x)/(x - 1)",
    "(x^2 - 1)/(x - 1)", "(x^2 - 1)/(x + 1)", "(x^2 - 1)/(1 - x)", "(x + 1)/(x^2 - 1)",
    "(x - 1)/(x^2 - 1)", "(1 - x)/(x^2 - 1)",
  ]
  expect collapsing.filter(text => formulas.has(formula_of(text))) == []
  expect formulas.size == 2472
}

fn is_flat(formula: Formula) -> Bool {
  sample_points.filter_map(x => slope_at(formula, x)).all(slope => are_close(slope, 0.0))
}

test "no problem in the bank has a flat graph" {
  expect generate().filter(it => is_flat(it.formula)).map(it => text_of(it.formula)) == []
}

// The bank is filtered by surely_varies, so this looks at the formulas before that.
test "every recipe's formula whose graph has a slope is found to vary" {
  overlooked = candidates().filter(it => not is_flat(it) and not surely_varies(it))
  expect overlooked.map(it => text_of(it)) == []
}

test "no problem has polynomials with a factor in common on both sides of a bar" {
  expect generate().filter(it => shares_a_polynomial(it.formula)).map(it => text_of(it.formula))
    == []
}

test "every rule and every depth has problems" {
  problems = generate()
  for rule in Rule.all {
    expect problems.count(problem => problem.rules.has(rule)) >= 10
  }

  for depth in 1..=4 {
    expect problems.count(problem => problem.depth == depth) >= 10
  }

  expect problems.all(problem => 1 <= problem.depth <= 4)
}

test "no sum or product is wide enough to make matching slow" {
  expect generate().all(problem => width_of(problem.formula) <= 5)
}

fn is_slope_of(problem: Problem, answer: Formula) -> Bool {
  verdicts = sample_points.filter_map(
    x => slope_at(problem.formula, x).map(slope => are_close(slope, value_at(answer, x)))
  )
  verdicts.has(true) and not verdicts.has(false)
}

test "every problem in the bank has a graph, and its answer is that graph's slope" {
  expect generate().filter(it => not is_slope_of(it, it.answer())).map(it => text_of(it.formula))
    == []
}

test "every answer in the bank has its like terms collected" {
  expect generate().filter(it => has_uncollected_terms(it.answer())).map(it => text_of(it.formula))
    == []
}

test "every answer in the bank is canceled" {
  expect generate().filter(it => not is_canceled(it.answer())).map(it => text_of(it.formula)) == []
}

fn with_derivatives_done(line: Formula) -> Formula {
  if line is :derivative(inner) { return Problem(inner).answer() }
  line.map_parts(with_derivatives_done)
}

// The claims say which rules a line names, but not that it's true. It's read back from its layout,
// so that a lost bracket shows too.
fn expect_true_lines(problem: Problem) {
  for line in problem.working {
    text = spelled(lay_out(with_derivatives_done(line.formula), 'x'))
    expect (text, is_slope_of(problem, formula_of(text))) == (text, true)
  }
}

test "every line of every worked answer in the bank gives the graph's slope" {
  for problem in generate() { expect_true_lines(problem) }
}

test "every problem in the bank lists the rules that it needs, and no others" {
  for problem in generate() { expect_just_the_needed_rules(problem) }
}

test "without the quotient rule, the bank keeps its answers, and has true lines and rules" {
  var count = 0
  bank = generate()
  for place, problem in worked_by(bank, :negative_power) {
    usual = bank[place]
    expect problem == Problem(usual.formula, method: :negative_power)
    expect (problem.formula, problem.depth) == (usual.formula, usual.depth)
    expect_just_the_needed_rules(problem)
    if problem.working == usual.working { continue }

    count += 1
    expect usual.rules.has(:quotient) and not problem.rules.has(:quotient)
    expect problem.answer() == usual.answer()
    expect_true_lines(problem)
  }

  expect count >= 30
}
