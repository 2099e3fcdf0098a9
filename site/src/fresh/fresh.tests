import ../formulas/helpers { formula_of }
import ../search/matching { find_match }

fn offered(text: Str, filters: Filters = Filters {}) -> List<Problem> {
  fresh_problems(formula_of(text), filters).problems
}

fn texts(problems: [Problem]) -> List<Text> { problems.map(problem => text_of(problem.formula)) }

// Whether the whole problem is one of the patterns, with its blanks filled in.
fn is_shaped(problem: Problem, patterns: [Str]) -> Bool {
  patterns.any(it => find_match(formula_of(it), problem.formula)?.piece == problem.formula)
}

fn numbers_in(problem: Problem) -> List<u8> {
  text_of(problem.formula).bytes.filter(c => c.is_digit())
}

const no_multiples = Filters { untaught: [:multiple] }

fn at_depth(depth: Int) -> Filters { Filters { least_depth: depth, most_depth: depth } }

test "sin(x^2) gets sines and cosines of plain powers" {
  problems = offered("sin(x^2)")
  expect problems.size == 12
  for problem in problems {
    expect is_shaped(problem, ["sin(x^#)", "cos(x^#)"])
    expect problem.depth == 2 and problem.rules == [Rule.power, :sine, :chain]
  }
}

test "of four numbers, the first three problems change at least two" {
  problems = offered("(3x^2 + 1) e^(2x)")
  expect problems.size == 12 and problems == offered("f(t) = e^(2t) (1 + 3t^2)")
  for problem in problems[..3] {
    expect is_shaped(problem, ["(#x^# + #) e^(#x)"])
    numbers = numbers_in(problem)
    expect [0, 1, 2, 3].count(i => numbers[i] != "3212"[i]) >= 2
  }
}

test "e^x cos x gets e^x sin x, and then only multiples" {
  problems = offered("e^x cos x")
  expect problems.size == 12 and texts(problems)[0] == "e^x sin(x)"
  expect problems[1..].all(problem => is_shaped(problem, ["# e^x sin(x)", "# e^x cos(x)"]))
  expect texts(offered("e^x cos x", filters: no_multiples)) == ["e^x sin(x)"]
}

test "x^x gains a depth if it may, and otherwise only a coefficient" {
  expect offered("x^x")[..3].all(problem => problem.depth == 2)
  expect offered("x^x").all(problem => problem.rules.has(:logarithmic))
  expect texts(offered("x^x", filters: at_depth(1))) == List.filled_by(8, i => "{i + 2}x^x")
}

test "a gain can go under the bar, unless that would take the quotient rule" {
  expect offered("5/x^3").all(problem => is_shaped(problem, ["#/x^#"]))
  expect offered("5/x").all(problem => is_shaped(problem, ["#/x^#", "#/x"]))
  expect offered("x + 1/x").any(problem => is_shaped(problem, ["x + #/(#x)"]))
  expect offered("5/sqrt(x)").all(problem => is_shaped(problem, ["#/sqrt(x)"]))
}

test "a constant over a multiple of a power gets more that need just the same two rules" {
  text = each("3/(4x^2)", "1/(2 sqrt(x))")
  problems = offered(text)
  expect problems.size >= 3 and problems.all(problem => problem.rules == [Rule.multiple, :power])
  expect texts(offered(text, filters: Filters { untaught: [:quotient] })) == texts(problems)
}

test "without the quotient rule, a constant over a formula gets twelve that don't need it" {
  text = each("1/(x^2 + 1)^3", "5/(t + 1)", "2/(3(x + 1)^2)", "1/sqrt(1 - x^2)", "sin(1/(x + 1))")
  (without, usual) = (offered(text, filters: Filters { untaught: [:quotient] }), offered(text))
  expect without.size == 12 and not without.any(problem => problem.rules.has(:quotient))
  expect usual.size == 12 and usual.all(problem => problem.rules.has(:quotient))
}

test "sec(x) tan(x) gets neither a constant nor a square" {
  found = texts(offered("sec(x) tan(x)"))
  expect found[..4].sorted() == ["csc(x) cot(x)", "csc(x) tan(x)", "sec(x) cot(x)", "sec(x) csc(x)"]
  expect not found.any(it => it.contains("tan(x) cot(x)") or it.contains("sec(x) sec(x)"))
}

// The twelve might leave these out by luck, so each is put to the chooser alone.
test "a proposal that isn't fit to set is refused" {
  (missed, proposed, is_fit) = each(
    ("(3x + 1)/(x + 2)", "(2x + 4)/(x + 2)", false),
    ("(3x + 1)/(x + 2)", "(2x + 5)/(x + 2)", true),
    ("arctan(x^2 + 1)", "arcsin(x^2 + 3)", false),
    ("arctan(x^2 + 1)", "arctan(x^2 + 3)", true),
    ("x^2 + 1", "x^2 + 3", false),
    ("x^2 + 1", "x^3 + 3", true),
    ("x^(1/3)", "x^(2/4)", false),
    ("x^(1/3)", "x^(3/4)", true),
  )
  (before, changed) = (formula_of(missed), formula_of(proposed))
  var chooser = Chooser(Problem(before), Filters {})
  chooser.consider(Proposal { before, changed, formula: changed })
  expect chooser.fresh.problems.size == if is_fit { 1 } else { 0 }
}

test "a polynomial keeps four unlike terms, and its signs" {
  problems = offered("3x^4 - 2x^2 + 7x - 1")
  expect problems.size == 12
  for problem in problems {
    expect text_of(problem.formula).bytes.filter(c => c is '+' | '-').utf8_lossy() == "-+-"
    expect problem.answer().terms().size == 3
  }
}

test "a repeated piece, an exponent's kind and a logarithm's base all keep their form" {
  (text, pattern) = each(
    ("e^(2x)/(1 + e^(2x))", "e^?a/(# + e^?a)"),
    ("(x^2 + 1)^(-2)", "(x^# + #)^#"),
    ("(x^2 + 1)^(1/3)", "(x^# + #)^#"),
    ("log_2(x^2 + 1)", "ln(x^# + #)/ln(#)"),
  )
  problems = offered(text)
  expect problems.size == 12 and problems.all(problem => is_shaped(problem, [pattern]))
  for problem in problems {
    last = problem.formula.parts()[1]
    expect match formula_of(text).parts()[1] {
      :product(_) => last is :product([:minus, :number(2..=9)])
      :quotient(_, _) => last is :quotient(:number(top), :number(bottom)) and top.gcd(bottom) == 1
      :call(_, _) => last is :call(:ln, :number(2..=9))
      else => true
    }
  }
}

test "a textbook's problems get three, even with no more taught than they need" {
  text = each(
    "x^3 ln x",
    "sin x/x",
    "sin^2(x)",
    "tan(5x^2)",
    "2^(3x)",
    "x e^x",
    "-1/x",
    "x^3/3 - x^2/2",
    "sqrt(4 - 9x^2)",
    "100e^(0.05t)",
    "sqrt(x + sqrt(x))",
    "(2x + 1)^5 (x^3 - x + 1)^4",
  )
  missed = Problem(formula_of(text))
  untaught = Rule.all.filter(rule => not rule.is_first() and not missed.rules.has(rule))
  expect offered(text).size == 12
  expect offered(text, filters: Filters { untaught, most_depth: missed.depth }).size == 12
}

test "the filters apply before the twelve are chosen" {
  expect offered("1/x + 1/x^2 + 1/x^3 + 1/x^4", filters: no_multiples).size == 12
  expect offered("sin(x^2 + x + 1)^2 + e^x", filters: at_depth(3)).size == 12
  expect offered("(3x + 1)^2 + cos(e^x)", filters: at_depth(3)).size == 12
}

test "an empty fresh list has the reason why" {
  (text, filters, why) = each(
    ("e^x cos x", Filters { untaught: [:product, :chain] }, Fresh { missing_rules: [:product] }),
    ("x/(x + 1)", Filters { untaught: [:quotient] }, Fresh { missing_rules: [:quotient] }),
    ("5/(x + 1)", Filters { untaught: [:quotient, :chain] }, Fresh { missing_rules: [:chain] }),
    ("sqrt(x)", no_multiples, Fresh { missing_rules: [:multiple] }),
    ("sin(x^2)", Filters { untaught: [:power, :sum] }, Fresh { missing_rules: [:power] }),
    ("sin(x^2)", at_depth(4), Fresh { is_held_for_depth: true }),
    ("sin(x^2)", at_depth(1), Fresh { is_held_for_depth: true }),
    (
      "sin(x^2)",
      Filters { ..at_depth(4), untaught: [:chain] },
      Fresh { missing_rules: [:chain], is_held_for_depth: true },
    ),
    ("sqrt(-e^x)", Filters {}, Fresh {}),
    ("sqrt(-e^x)", at_depth(3), Fresh {}),
    ("sin(x^2)", at_depth(3), Fresh { is_held_for_depth: true }),
    ("x+".repeat(39) + "x", Filters {}, Fresh { is_too_long: true }),
  )
  expect fresh_problems(formula_of(text), filters) == why
}

test "a problem whose answer has the same value isn't fresh" {
  (text, disguise) =
    each(("log_2(x^2)", "ln(x^4)/ln(4)"), ("4^(1/x)", "2^(2/x)"), ("ln(ln x)", "ln(ln(x^2))"))
  found = offered(text).map(problem => problem.formula)
  expect found.size == 12 and not found.has(formula_of(disguise))
}

test "of two fresh problems with one answer, only the earlier stays" {
  found = texts(offered("2^(3x)"))
  expect found.size == 12 and found.count(it => it == "4^(2x)" or it == "2^(4x)") == 1
}

test "no change makes a root come out exactly" {
  expect texts(offered("sqrt(x^3)"))[..3].sorted() == ["sqrt(x^5)", "sqrt(x^7)", "sqrt(x^9)"]
  expect texts(offered("ln(sqrt(x))"))[..4].sorted() == [3, 5, 7, 9].map(n => "ln(sqrt(x^{n}))")
  expect not texts(offered("sqrt(2)x")).any(it => it.contains("sqrt(4)") or it.contains("sqrt(9)"))

  roots = texts(offered("sqrt(2x)"))
  expect roots.has("sqrt(4x)") and not roots.any(it => it.contains("x^2"))
}

test "if the missed problem has an exact root, its fresh ones may" {
  expect texts(offered("sqrt(x^2)")).has("sqrt(x^4)")
}

test "a quotient's first three fresh problems come in a fixed order" {
  expect texts(offered("(x^2 - 1)/(x - 2)"))[..3]
    == ["(x^4 - 3)/(x - 3)", "(x^2 - 3)/(x - 3)", "(x^4 - 2)/(x - 6)"]
  expect texts(offered("(2x + 3)/5"))[..3] == ["(4x + 5)/4", "(6x + 7)/7", "(9x + 8)/5"]
}
