// Checks fresh problems against the rules for making them, by comparing each with the missed one.
// It shares no code with what makes and chooses them.
import ../bank/bank { generate }
import ../calculus/problem { Problem }
import ../calculus/rules { Rule }
import ../checkers/needed_rules { expect_just_the_needed_rules }
import ../checkers/numeric { has_uncollected_terms, is_precise_at, value_at }
import ../formulas/formula { Formula, Function }
import ../formulas/helpers { Scribe, formula_of, typed_problems }
import ../formulas/parse { parse }
import ../search/shortlist { Filters }
import ../typesetting/plain_text { text_of }
import ../worksheet/sheet { Pick, sheet_of }
import ./fresh { fresh_problems }

// A formula's sign and its factors. A lone 1 above the bar is one of them.
data Factors { is_negative: Bool, above: List<Formula>, below: List<Formula> }

fn factors_of(formula: Formula) -> Factors {
  (is_negative, rest) =
    (formula.factors().has(:minus), formula.factors().filter(it => it != :minus))
  [:quotient(top, bottom)] = rest else return Factors { is_negative, above: rest, below: [] }
  Factors { is_negative, above: top.factors(), below: bottom.factors() }
}

// Whether the changes can turn `a` into `b`. With `gains` false, only numbers and functions change.
fn can_become(a: Formula, b: Formula, gains: Bool, is_term: Bool = false) -> Bool {
  (from, to) = (factors_of(a), factors_of(b))
  from.is_negative == to.is_negative
    and can_multiply(from.above, to.above, gains, is_term)
    and can_multiply(from.below, to.below, gains, false)
}

fn can_multiply(from: [Formula], to: [Formula], gains: Bool, is_term: Bool) -> Bool {
  if gains and (is_term or from.has(:variable)) and to.size == from.size + 1 {
    return to[0] is :number(2..=9) and can_pair(from, to[1..], gains, false)
  }

  can_pair(from, to, gains, false)
}

fn can_pair(from: [Formula], to: [Formula], gains: Bool, are_terms: Bool) -> Bool {
  if from.is_empty() or from.size != to.size { return from.size == to.size }
  for at, other in to {
    fits = if are_terms {
      can_become(from[0], other, gains, is_term: true)
    } else {
      can_factor_become(from[0], other, gains)
    }

    if fits and can_pair(from[1..], to[..at] + to[at + 1..], gains, are_terms) { return true }
  }

  false
}

fn can_factor_become(a: Formula, b: Formula, gains: Bool) -> Bool {
  match (a, b) {
    (:number(m), :number(n)) => m == n or 2 <= n <= max(9, 2 * m)
    (:variable, :power(:variable, :number(2..=9))) => gains
    (:call(f, u), :call(g, v)) => tick_of(f) == tick_of(g) and can_become(u, v, gains)
    (:power(:variable, u), :power(base, v)) => base == :variable and can_become(u, v, gains)
    (:power(p, u), :power(q, v)) => can_become(p, q, gains) and can_become(u, v, gains)
    (:sum(us), :sum(vs)) => can_pair(us, vs, gains, true)
    else => a == b
  }
}

fn tick_of(function: Function) -> List<Rule> { Problem(:call(function, :variable)).rules }

fn core_of(formula: Formula) -> (List<Formula>, List<Formula>) {
  Factors { above, below, .. } = factors_of(formula)
  (above.filter(it => it is not :number(_)), below.filter(it => it is not :number(_)))
}

fn pieces_of(formula: Formula) -> List<Formula> { [formula] + formula.parts().flat_map(pieces_of) }

fn numbers_in(formula: Formula) -> List<Formula> {
  pieces_of(formula).filter(it => it is :number(_))
}

fn changes_two(missed: Formula, fresh: Formula) -> Bool {
  (before, after) = (numbers_in(missed), numbers_in(fresh))
  Set.of(before).keys().sum(n => max(0, before.count(it => it == n) - after.count(it => it == n)))
    >= 2
}

// How often the most repeated function or power of the variable appears.
fn repeats_in(formula: Formula) -> Int {
  pieces =
    pieces_of(formula).filter(it => it is :call(_, _) | :power(_, _) and not it.is_constant())
  pieces.map(piece => pieces.count(it => it == piece)).max() else 0
}

// This tries many more points than the page does, and none of the same ones.
fn has_slope(formula: Formula) -> Bool {
  sizes =
    List.filled_by(1800, i => F64(1.017).powi(if i % 2 == 0 { i / 2 } else { -i / 2 }) * 0.9001)
  sizes.any(size => [size, -size].any(x => {
    (here, there) = (value_at(formula, x), value_at(formula, x * 1.0001))
    (here - there).abs() > 1e-13 * here.abs()
  }))
}

// None of these is a point that the page tries. Most formulas have values at many of them.
const points: List<F64> = List.filled_by(40, i => 0.0113 * F64(1.23).powi(i)).flat_map(x => [x, -x])

// An answer's value at each point, where floats can be trusted.
fn values_of(answer: Formula) -> List<F64?> {
  points.map(x => if is_precise_at(answer, x) { value_at(answer, x) } else { none })
}

fn are_same_values(a: [F64?], b: [F64?]) -> Bool {
  var count = 0
  for at, value in a {
    (some(p), some(q)) = (value, b[at]) else continue
    if (p - q).abs() > 1e-12 * p.abs() { return false }
    count += 1
  }

  count >= 20
}

// This only knows the plainest kinds, which are roots of a number, or of one power and a
// coefficient.
fn has_exact_root(formula: Formula) -> Bool {
  pieces_of(formula).any(piece => match piece {
    :call(:sqrt, inside) => comes_out(inside, 2)
    :power(inside, exponent) => factors_of(exponent)
        is Factors { above: [:number(top)], below: [:number(index)], .. }
      and top.gcd(index) == 1
      and comes_out(inside, index)
    else => false
  })
}

fn comes_out(inside: Formula, index: Int) -> Bool {
  Factors { above, below, .. } = factors_of(inside)
  match (above + below).filter(it => it is not :number(_)) {
    [] => (above + below).all(it => {
      root = value_at(it, 0.0).pow(1.0 / F64(index))
      (root - root.round()).abs() < 1e-9
    })
    [:power(_, :number(exponent) | :product([:minus, :number(exponent)]))] => exponent % index == 0
    else => false
  }
}

const named_rules = Rule.all.filter(rule => Int(rule) >= Int(Rule.sine))

fn expect_all_allowed(typed: Formula, filters: Filters) {
  missed = Problem(
    typed,
    method: if filters.untaught.has(:quotient) { :negative_power } else { :quotient_rule },
  )
  problems = fresh_problems(typed, filters).problems
  var answers = Set.of([text_of(missed.answer())]), cores = Set.of([core_of(missed.formula)])
  var stage = 0, values: List<List<F64?>> = [values_of(missed.answer())]
  may_be_exact = has_exact_root(typed)
  for problem in problems {
    // The text is only there to say which problem failed.
    text = "{text_of(typed)} became {text_of(problem.formula)}"
    expect (text, can_become(missed.formula, problem.formula, true, is_term: true)) == (text, true)
    expect (text, repeats_in(problem.formula) >= repeats_in(typed)) == (text, true)
    expect (text, has_slope(problem.formula)) == (text, true)
    expect (text, answers.add(text_of(problem.answer()))) == (text, true)

    own_values = values_of(problem.answer())
    expect (text, values.any(earlier => are_same_values(earlier, own_values))) == (text, false)
    values.push(own_values)
    expect (text, may_be_exact or not has_exact_root(problem.formula)) == (text, true)

    expect_just_the_needed_rules(problem)
    expect named_rules.all(rule => problem.rules.has(rule) == missed.rules.has(rule))
    expect not problem.rules.any(rule => filters.untaught.has(rule))
    expect max(missed.depth, filters.least_depth) <= problem.depth <= missed.depth + 1
    expect filters.most_depth == 4 or problem.depth <= filters.most_depth

    // The page counts on this to know at once that the filters leave nothing.
    expect missed.rules.all(rule => rule == :multiple or problem.rules.has(rule))

    is_multiple = not cores.add(core_of(problem.formula))
    next = if is_multiple {
      2
    } else if can_become(missed.formula, problem.formula, false) {
      0
    } else {
      1
    }

    expect (text, next >= stage) == (text, true)
    stage = next
  }

  picks = problems.filter_map(problem => Pick.of(problem, 't'))
  expect sheet_of(picks, filters.untaught).exercises.map(it => it.problem) == problems
}

test "the checker of fresh problems knows which changes are allowed" {
  (missed, fresh, is_allowed) = each(
    ("sin(x^2)", "3cos(x^9)", true),
    ("sin(x^2)", "tan(x^2)", false),
    ("sin(x^2)", "sin(3x^2)", false),
    ("x^2 - 1", "x^2 + 2", false),
    ("x^2 - 1/x", "2x^3 - 5/(3x)", true),
    ("x^6", "x^13", false),
    ("x^x", "(2x)^x", false),
  )
  expect can_become(formula_of(missed), formula_of(fresh), true, is_term: true) == is_allowed
}

test "fresh problems for a fifth of the bank keep the rules, and have no like terms" {
  set_time_limit(5m)
  start = each(0..4)
  for at, missed in generate() {
    if at % 20 != start { continue }
    expect_all_allowed(missed.formula, Filters {})
    problems = fresh_problems(missed.formula, Filters {}).problems
    text = text_of(missed.formula)
    expect (text, problems.size >= 3) == (text, true)
    if numbers_in(missed.formula).size >= 3 {
      expect (text, problems[..3].all(it => changes_two(missed.formula, it.formula)))
        == (text, true)
    }

    expect problems.filter(it => has_uncollected_terms(it.formula)).map(it => text_of(it.formula))
      == []
  }
}

test "fresh problems for a random formula keep the rules, under random filters" (
  seed: Int,
  rule: Rule,
  depth: u8,
) {
  set_time_limit(2m)
  var scribe = Scribe(seed)
  leaves = [
    "x", "x", "x", "x", "0", "1", "2", "3", "e", "pi", ".5", "100", "(1/x)", "log2(x)", "e^x",
  ]
  low = 1 + Int(depth) % 4
  for typed in typed_problems(List.filled_by(4, _ => scribe.write(2, leaves))) {
    if not typed.has_variable() { continue }
    expect_all_allowed(typed, Filters {})
    expect_all_allowed(typed, Filters { untaught: [rule], least_depth: low, most_depth: low })
    expect_all_allowed(typed, Filters { untaught: [:multiple] })
  }
}

test "fresh problems for a constant over a formula keep the rules, by either method" (seed: Int) {
  set_time_limit(2m)
  var scribe = Scribe(seed)
  text = "{scribe.write(0, ["1", "3", "-2", "pi"])}/{scribe.write(2, ["x", "x", "x", "2", "3", "(1/x)"])}"
  for typed in typed_problems([text]).filter(it => it.has_variable()) {
    expect_all_allowed(typed, Filters {})
    expect_all_allowed(typed, Filters { untaught: [:quotient] })
    expect_all_allowed(typed, Filters { untaught: [:quotient, :multiple] })
  }
}

test "fresh problems keep the rules where the variable or a number appears twice" {
  expect_all_allowed(formula_of(each("x x", "pi/(x x) + 1", "arctan(log2(x) - 2)")), Filters {})
}

test "fresh problems for roots, logarithms and powers keep the rules, and hide no repeats" {
  set_time_limit(2m)
  form =
    each("sqrt(U)", "(U)^(2/3)", "x (U)^(-1/3)", "ln(U)", "log_2(U)", "ln(ln(U))", "2^(U)", "4^(U)")
  for inside in [
    "x", "2x", "x^5", "3x^5", "1/x", "2/x^5", "x + 2", "(x + 1)^5", "sqrt(x)", "x sqrt(2)",
  ] {
    expect_all_allowed(formula_of(form.replace("U", inside)), Filters {})
  }
}

test "fresh problems keep the rules when they're deeper than the slider's top" {
  typed = formula_of(each("ln(sqrt(cos^2(3x) + 1))", "sin(cos(tan(ln(x))))", "e^e^e^e^sin(x^2)"))
  expect_all_allowed(typed, Filters { least_depth: each(1, 4) })
}

test "another order and another letter get the same problems" (seed: Int, shuffle: Int) {
  var first = Scribe(seed), second = Scribe(seed, shuffle: shuffle)
  a = parse(first.write(2, ["x", "x", "2", "3"]), max_characters: 999).formula
  b = parse(second.write(2, ["θ", "θ", "2", "3"]), max_characters: 999).formula
  expect fresh_problems(a, Filters {}) == fresh_problems(b, Filters {})
}
