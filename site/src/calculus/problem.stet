// A problem is a formula to differentiate, together with its worked answer.
import ../algebra/cancel { tidy_and_cancel_or_keep }
import ../formulas/arrange { arranged }
import ../formulas/formula { Formula }
import ../formulas/order { canonical, canonical_is_settled }
import ./rules { Method, Rule, differentiate_once }
import ./textbook { calls_for, is_left, is_pending, line_calls_for, methods_agree, needs_own_step }

// One line of a worked answer, and the rules that lead to it from the line above.
pub data Line { formula: Formula, rules: List<Rule> }

pub type Problem {
  pub readonly formula: Formula,
  pub readonly method: Method,
  pub readonly working: List<Line>,
  pub readonly rules: List<Rule>,
  pub readonly depth: Int,
}
  // A problem is said to need just the rules that its worked answer uses.
  claim every rule: Rule { @rules.has(rule) == uses(@working, rule) }
  // Nothing but the formula decides what it matches and how deep it is.
  claim @formula == canonical(@formula) and @depth == max(1, layers(@formula))
  // The question is arranged, as it is when the student sees it.
  claim names_its_rules(@working, :derivative(arranged(@formula)), @method)
  claim skips_nothing(@working, :derivative(arranged(@formula)), @method)

pub fn Problem.new(formula: Formula, method: Method = :quotient_rule) -> Problem {
  require not formula.has_blank()
  claim result.formula == canonical(formula) and result.method == method

  proof canonical_is_settled(formula)
  sorted = canonical(formula)
  working = work_out(:derivative(arranged(sorted)), method)
  rules = Rule.all.filter(rule => uses(working, rule))
  Problem { formula: sorted, method, working, rules, depth: max(1, layers(sorted)) }
}

// Working the whole bank out again would be slow, and most of it does without the quotient rule.
pub fn Problem.worked_by(self, method: Method) -> Problem {
  claim result.method == method and result.formula == @formula and result.depth == @depth

  if @method == method { return self }
  if @method == :negative_power or @rules.has(:quotient) {
    return Problem(@formula, method: method)
  }

  prove every line: Formula {
    every rule: Rule {
      line_calls_for(line, :quotient, @method)
        or line_calls_for(line, rule, method) == line_calls_for(line, rule, @method)
    }
  } by {
    if not line_calls_for(line, :quotient, @method) { methods_agree(line, rule) }
  }

  Problem { ..self, method }
}

// The worked answer of a formula with more symbols than this can take seconds to draw.
const max_size = 40

pub fn is_too_long(formula: Formula) -> Bool { formula.size() > max_size }

pub fn Problem.answer(self) -> Formula {
  tidy_and_cancel_or_keep(@working[@working.size - 1].formula)
}

pub fn uses(working: [Line], rule: Rule) -> Bool { working.any(line => line.rules.has(rule)) }

// Whether each line names just the rules that the line above it calls for.
pub spec fn names_its_rules(working: [Line], question: Formula, method: Method) -> Bool {
  every i, line in working {
    every rule: Rule {
      line.rules.has(rule)
        == line_calls_for(if i == 0 { question } else { working[i - 1].formula }, rule, method)
    }
  }
}

// Whether each sum, power and function in the question, however deep, has its rules named
// somewhere.
pub spec fn skips_nothing(working: [Line], question: Formula, method: Method) -> Bool {
  every inner: Formula {
    every rule: Rule {
      if needs_own_step(inner) and is_pending(question, inner) and calls_for(inner, rule, method) {
        uses(working, rule)
      }
    }
  }
}

// Each line rewrites every derivative in the line above, until none is left.
fn work_out(above: Formula, method: Method) -> List<Line> {
  claim names_its_rules(result, above, method)
  claim skips_nothing(result, above, method)

  if not has_derivative(above) { return [] }

  var rules = List<Rule>()
  formula = rewritten(above, method, edit rules)
  var lines = work_out(formula, method)
  lines.insert(0, Line { formula, rules })
  lines
}

fn has_derivative(formula: Formula) -> Bool {
  claim every inner: Formula {
    if is_pending(formula, inner) { result }
  }

  formula is :derivative(_) or formula.parts().any(has_derivative)
}

fn rewritten(formula: Formula, method: Method, edit used: List<Rule>) -> Formula {
  claim every rule: Rule {
    used.has(rule) == ((old used).has(rule) or line_calls_for(formula, rule, method))
  }

  claim every piece: Formula {
    every rule: Rule {
      if needs_own_step(piece) and is_pending(formula, piece) and calls_for(piece, rule, method) {
        used.has(rule) or is_left(result, piece)
      }
    }
  }

  :derivative(inner) =
    formula else return formula.map_parts(part => rewritten(part, method, edit used))
  rewrite = differentiate_once(inner, method)
  for at, rule in rewrite.rules {
    // Without this, a fresh search doesn't always find the proof.
    invariant every other: Rule {
      used.has(other) == ((old used).has(other) or rewrite.rules[..at].has(other))
    }

    if not used.has(rule) { used.push(rule) }
  }

  rewrite.result
}

// How many functions lie one inside another: sin(x) has one, and sin(3x) and sin(x²) have two.
pub fn layers(formula: Formula) -> Int {
  if formula is :variable | :blank(_) or formula.is_constant() { return 0 }
  inside = formula.parts().map(layers).max() else 0
  if formula is :call(_, _) | :power(_, _) { inside + 1 } else { max(inside, 1) }
}
