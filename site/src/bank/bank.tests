import ../calculus/numeric { are_close, sample_points, slope_at, value_at }
import ../calculus/rules { Rule }
import ../formulas/helpers { formula_of, width_of }
import ../typesetting/plain_text { text_of }

test "the bank has the classics, and nothing that simplifies away" {
  formulas = Set.of(generate().map(problem => problem.formula))
  for text in [
    "sin(x^2)", "x^2 e^x", "ln(x^2+1)", "x/(x+1)", "sqrt(1-x^2)", "e^(3x)", "x ln(x)", "x^-3",
  ] {
    expect formulas.has(formula_of(text))
  }

  for text in ["ln(e^x)", "sqrt(x^2)", "sin(x) sin(x)", "(x+1)/(x+1)", "x sqrt(x)", "(e^x)^2"] {
    expect not formulas.has(formula_of(text))
  }
}

test "every rule and every depth has problems" {
  problems = generate()
  for rule in Rule.all {
    expect problems.count(problem => problem.rules.has(rule)) >= 10
  }

  for depth in 1..=4 {
    expect problems.count(problem => problem.depth == depth) >= 10
  }

  expect problems.all(problem => 1 <= problem.depth <= 4)
}

test "no sum or product is wide enough to make matching slow" {
  expect generate().all(problem => width_of(problem.formula) <= 5)
}

fn has_right_answer(problem: Problem) -> Bool {
  answer = problem.answer()
  verdicts = sample_points.filter_map(
    x => slope_at(problem.formula, x).map(slope => are_close(slope, value_at(answer, x)))
  )
  verdicts.has(true) and not verdicts.has(false)
}

test "every problem has a graph, and its answer is that graph's slope" {
  expect generate().filter(problem => not has_right_answer(problem)).map(it => text_of(it.formula))
    == []
}

// The rules that a tutor would see a formula needs, without working it out.
fn plainly_needed(formula: Formula) -> List<Rule> {
  if formula.is_constant() { return [] }
  varying = formula.parts().filter(part => not part.is_constant())
  var rules: List<Rule> = match formula {
    :sum(terms) => if terms.size > varying.size { [:sum, :constant] } else { [:sum] }
    :product(_) if varying.size > 1 => [:product]
    :product([:number(_), ..]) => [:multiple]
    :quotient(_, bottom) if varying.size == 2 or bottom is :sum(_) => [:quotient]
    :power(_, _) if varying.size == 2 => [:logarithmic, :logarithm]
    :power(:e, _) => [:exponential]
    :power(:number(_), _) => [:other_base]
    :power(_, _) | :call(:sqrt, _) => [:power]
    :call(:sin | :cos, _) => [:sine]
    :call(:tan | :sec | :csc | :cot, _) => [:tangent]
    :call(:arcsin | :arccos | :arctan, _) => [:inverse_trig]
    :call(:ln, _) => [:logarithm]
    else => []
  }

  if formula is :call(_, _) | :power(_, _) and varying != [Formula.variable] { rules.push(:chain) }
  rules + varying.flat_map(plainly_needed)
}

test "no problem hides a rule that it plainly needs" {
  for problem in generate() {
    expect plainly_needed(problem.formula).filter(rule => not problem.rules.has(rule)) == []
    expect problem.rules.has(:chain) == (problem.depth > 1 or problem.rules.has(:logarithmic))
  }
}
