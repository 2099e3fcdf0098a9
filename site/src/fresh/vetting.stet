// Decides whether one proposal is fit to set. The filters and the rest of the list play no part.
import ../algebra/common_number { shows_a_common_number }
import ../calculus/problem { Problem, uses }
import ../calculus/rules { Rule }
import ../calculus/values { surely_varies }
import ./clashes { creates_clash }
import ./exact_roots { has_exact_root }
import ./proposals { Proposal }

// The proposal's problem, if it's fit to set.
pub fn vetted(proposal: Proposal, missed: Problem) -> Problem? {
  claim if result is some(problem) {
    is_like(problem, missed) and has_no_new_exact_root(problem, missed)
  }

  Proposal { before, changed, formula } = proposal
  if shows_a_common_number(formula) or creates_clash(before, changed) { return none }
  if not surely_varies(formula) { return none }

  problem = Problem(formula, method: missed.method)
  is_same_practice = problem.formula != missed.formula
    and missed.depth <= problem.depth <= missed.depth + 1
    and Rule.all.all(rule => rule.is_first() or problem.rules.has(rule) == missed.rules.has(rule))
  if not is_same_practice { return none }
  if has_exact_root(problem.formula) and not has_exact_root(missed.formula) { return none }
  problem
}

// Whether it's another problem, of the same depth or one more, with the same Functions and
// Combining rules. Those go by the lines of the two worked answers.
pub spec fn is_like(problem: Problem, missed: Problem) -> Bool {
  problem.formula != missed.formula
    and problem.method == missed.method
    and missed.depth <= problem.depth <= missed.depth + 1
    and every rule: Rule {
      rule is :constant | :multiple | :sum | :power
        or uses(problem.working, rule) == uses(missed.working, rule)
    }
}

// A student would simplify √(x⁴) before starting, so it's only set if the missed problem had such a
// root too.
pub spec fn has_no_new_exact_root(problem: Problem, missed: Problem) -> Bool {
  has_exact_root(missed.formula) or not has_exact_root(problem.formula)
}
