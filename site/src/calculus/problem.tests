import ../checkers/needed_rules { expect_just_the_needed_rules }
import ../checkers/numeric { are_close, is_tame_at, sample_points, slope_at, value_at }
import ../formulas/helpers { Scribe, formula_of, texts_of, typed_problems }
import ../typesetting/layout { lay_out }
import ../typesetting/plain_text { spelled, text_of }

test "answers, rules and depths agree with those worked by hand" {
  (text, answer, rules, depth) = each(
    ("7", "0", "constant", 1),
    ("x^3 - x", "3x^2 - 1", "sum power", 1),
    ("4x^2 + 5", "8x", "constant multiple sum power", 1),
    ("3/x^2", "-6/x^3", "multiple power", 1),
    ("1/sqrt(x)", "-1/(2x^(3/2))", "power", 1),
    ("3/(4x^2)", "-3/(2x^3)", "multiple power", 1),
    ("1/(2 sqrt(x))", "-1/(4x^(3/2))", "multiple power", 1),
    ("-2/(3 pi x)", "2/(3 pi x^2)", "multiple power", 1),
    ("sin(1/(2x))", "-cos(1/(2x))/(2x^2)", "multiple power sine chain", 2),
    ("1/(2x)^2", "-1/(2x^3)", "constant multiple power quotient chain", 2),
    ("1/(2x sqrt(x))", "-3/(4x^(5/2))", "constant multiple power product quotient", 1),
    ("cos(x)/2", "-sin(x)/2", "multiple sine", 1),
    ("x ln(x)", "ln(x) + 1", "power logarithm product", 1),
    ("x/(x + 1)", "1/(x + 1)^2", "constant sum power quotient", 1),
    ("2^x", "2^x ln(2)", "other_base", 1),
    ("x^x", "x^x (ln(x) + 1)", "power logarithm product chain logarithmic", 1),
    ("sin(x^2)", "2x cos(x^2)", "power sine chain", 2),
    ("e^-x", "-e^-x", "multiple power exponential chain", 2),
    ("1/sqrt(x^2 + 1)", "-x/(x^2 + 1)^(3/2)", "constant sum power quotient chain", 2),
    ("3/sin(x)", "-3cos(x)/sin^2(x)", "constant sine quotient", 1),
    ("sin(2) x", "sin(2)", "multiple power", 1),
    ("arctan(e^x)", "e^x/(1 + e^(2x))", "exponential inverse_trig chain", 2),
    ("tan^2(3x)", "6 tan(3x) sec^2(3x)", "multiple power tangent chain", 3),
    ("e^x/(1 + e^x)", "e^x/(e^x + 1)^2", "constant sum exponential quotient", 1),
    ("x^2 (x + 1)^2", "2x(x + 1)(2x + 1)", "constant sum power product chain", 2),
    ("e^x (e^x + 1)", "e^x + 2e^(2x)", "constant sum exponential product", 1),
    ("log10(x)", "1/(x ln(10))", "multiple logarithm", 1),
    ("x log2(x)", "(ln(x) + 1)/ln(2)", "multiple power logarithm product", 1),
    ("log2(x) x", "(ln(x) + 1)/ln(2)", "multiple power logarithm product", 1),
    ("log_2(x)^2", "2 ln(x)/(x (ln(2))^2)", "multiple power logarithm chain", 2),
  )
  problem = Problem(formula_of(text))
  expect problem.answer() == formula_of(answer)
  expect problem.rules.map(rule => rule.name).join(" ") == rules
  expect problem.depth == depth
}

test "each line names the rules that it uses" {
  working = Problem(formula_of("3 sin(x^2)")).working
  expect working.map(line => line.rules.map(rule => rule.name).join(" "))
    == ["multiple", "chain sine", "power"]
}

fn first_line(problem: Problem) -> Text { spelled(lay_out(problem.working[0].formula, 'x')) }

test "one line, which names no rule, rewrites a constant over a power of x" {
  (text, line) = each(
    ("3/x^2", "3x^(-2)"),
    ("1/x", "x^(-1)"),
    ("3/(4x^2)", "3/4 * x^(-2)"),
    ("1/(2 sqrt(x))", "1/2 * x^(-1/2)"),
    ("2 pi/(3 ln(2) x^-3)", "(2π)/(3 ln(2)) * x^3"),
  )
  for method in Method.all {
    problem = Problem(formula_of(text), method: method)
    expect first_line(problem) == "d/dx[{line}]" and problem.working[0].rules == []
  }
}

test "without the quotient rule, a constant over anything is worked as a negative power" {
  (text, line, answer, depth) = each(
    ("1/(x^2 + 1)^3", "(x^2 + 1)^(-3)", "-6x/(x^2 + 1)^4", 2),
    ("5/(x + 1)", "5(x + 1)^(-1)", "-5/(x + 1)^2", 1),
    ("2/(3(x + 1)^2)", "2/3 * (x + 1)^(-2)", "-4/(3(x + 1)^3)", 2),
    ("1/sqrt(1 - x^2)", "(1 - x^2)^(-1/2)", "x/(1 - x^2)^(3/2)", 2),
    ("1/(x + 1)^-2", "(x + 1)^2", "2(x + 1)", 2),
    ("3/sin(x)", "3(sin(x))^(-1)", "-3cos(x)/sin^2(x)", 1),
    ("1/e^x", "(e^x)^(-1)", "-1/e^x", 1),
    ("1/(2x ln(x))", "1/2 * (x ln(x))^(-1)", "-(ln(x) + 1)/(2x^2 ln(x)^2)", 1),
  )
  problem = Problem(formula_of(text), method: :negative_power)
  expect first_line(problem) == "d/dx[{line}]" and problem.working[0].rules == []
  expect problem.answer() == formula_of(answer) and problem.depth == depth
  expect not problem.rules.has(:quotient) and problem.formula == formula_of(text)
  expect Problem(formula_of(text), method: :quotient_rule).working[0].rules == [Rule.quotient]
}

test "without the quotient rule, a constant over a formula is rewritten at any depth" {
  (text, answer) = each(
    ("sin(1/(x + 1))", "-cos(1/(x + 1))/(x + 1)^2"),
    ("x - 5/(x + 1)", "1 + 5/(x + 1)^2"),
    ("1/(1 + 1/ln(x))", "1/(x ln(x)^2 (1 + 1/ln(x))^2)"),
  )
  problem = Problem(formula_of(text), method: :negative_power)
  expect problem.answer() == formula_of(answer) and not problem.rules.has(:quotient)
}

// The last is worked through ln(x)/x.
test "a fraction with the variable above its bar takes the quotient rule either way" {
  formula = formula_of(each("x/(x + 1)", "sin x/x", "x^(1/x)"))
  problem = Problem(formula, method: :negative_power)
  expect problem.rules.has(:quotient)
  expect problem.working == Problem(formula, method: :quotient_rule).working
}

test "every short problem lists the rules that it needs, and no others" {
  keys: List<Str> = ["x ", "1 ", "2 ", "e ", "(", "+", "-", "*", "/", "^", "sin", "√"]
  formulas = typed_problems(texts_of(keys, 5))
  expect formulas.size > 5000
  method = each(Method.quotient_rule, Method.negative_power)
  for formula in formulas {
    expect_just_the_needed_rules(Problem(formula, method: method))
  }
}

test "a long random problem lists the rules that it needs, and no others" (seed: Int) {
  var scribe = Scribe(seed)
  leaves = ["x", "x", "x", "x", "0", "1", "2", "e", "pi", ".5", "(1/x)", "log2(x)"]
  for formula in typed_problems(List.filled_by(10, _ => scribe.write(3, leaves))) {
    for method in Method.all {
      expect_just_the_needed_rules(Problem(formula, method: method))
    }
  }
}

test "an answer gives the slope of the graph" (seed: Int) {
  var scribe = Scribe(seed)
  problem = Problem(formula_of(scribe.write(3, ["x", "x", "x", "2", "3"])))
  answer = problem.answer()
  for x in sample_points {
    slope = slope_at(problem.formula, x) else continue
    if is_tame_at(problem.formula, x) and is_tame_at(answer, x) {
      expect are_close(slope, value_at(answer, x))
    }
  }
}

// Returns how many points the two answers could be compared at.
fn expect_one_value_either_way(formula: Formula) -> Int {
  answers = Method.all.map(method => Problem(formula, method: method).answer())
  points =
    sample_points.filter(x => is_tame_at(formula, x) and answers.any(it => is_tame_at(it, x)))
  for x in points {
    slope = slope_at(formula, x) else continue
    values = answers.map(answer => value_at(answer, x))
    expect (text_of(formula), are_close(values[0], values[1])) == (text_of(formula), true)
    expect (text_of(formula), are_close(slope, values[1])) == (text_of(formula), true)
  }

  points.size
}

test "an answer has the same value whichever way it's worked" (seed: Int) {
  var scribe = Scribe(seed)
  leaves = ["x", "x", "x", "2", "3", "(1/(x + 2))", "(3/(2x))"]
  _ = expect_one_value_either_way(formula_of(scribe.write(3, leaves)))
  _ = expect_one_value_either_way(
    formula_of("{scribe.write(1, ["2", "pi"])}/{scribe.write(2, leaves)}")
  )
}

// Several of these are negative at some of the points, where a root or a power can lose a sign.
test "a constant over any root or power has one value, whichever way it's worked" {
  bases: List<Str> = ["x", "2x", "-x", "x^2", "x^3", "sqrt(x)", "1 - x", "e^x", "x sin(x)", "1/x"]
  powers: List<Str> = [
    "B", "sqrt(B)", "(B)^2", "(B)^-3", "(B)^(3/2)", "(B)^(-1/2)", "(B)^pi", "(B)^x",
  ]
  form = each("1/(P)", "-3/(4(P))", "(1 + pi)/(sqrt(2)(P))", "2/(x(P))", "1/(1 + 1/(P))")
  for text in bases.flat_map(base => powers.map(it => form.replace("P", it.replace("B", base)))) {
    expect expect_one_value_either_way(formula_of(text)) > 0
  }
}
