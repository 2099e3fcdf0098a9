// Chooses the fresh problems that are offered for a missed one.
import ../calculus/problem { Problem, is_too_long, layers }
import ../calculus/rules { Rule, method_for }
import ../calculus/values { Solved, surely_differ }
import ../formulas/formula { Formula, product_of }
import ../formulas/order { canonical, canonical_ignores_order, is_reordering }
import ../search/shortlist { Filters, is_in_depths, uses_nothing_untaught }
import ../typesetting/plain_text { text_of }
import ../worksheet/sheet { Pick }
import ./proposals { Proposal, gained, multiplied, swapped }
import ./vetting { has_no_new_exact_root, is_like, vetted }

const max_problems = 12

// If there are few problems, the other fields say what held more back.
pub data Fresh {
  problems: List<Problem> = [],
  missing_rules: List<Rule> = [],
  is_held_for_depth: Bool = false,
  is_too_long: Bool = false,
}

// `typed` has no blanks.
pub fn fresh_problems(typed: Formula, filters: Filters) -> Fresh {
  spec missed = Problem(canonical(typed), method: method_for(filters.untaught))
  claim is_good_list(result.problems, missed, filters)

  // The tutor is never handed the problem that she has just explained.
  claim every problem in result.problems { problem.formula != canonical(typed) }

  fresh_for(canonical(typed), filters)
}

spec fn is_good_list(problems: [Problem], missed: Problem, filters: Filters) -> Bool {
  problems.size <= 12
    and (every problem in problems { has_no_new_exact_root(problem, missed) })
    and (every problem in problems { is_like(problem, missed) and may_offer(problem, filters) })
    and every later, problem in problems {
      has_another_answer(problem, missed)
        and every earlier in 0..later { has_another_answer(problem, problems[earlier]) }
    }
}

spec fn has_another_answer(problem: Problem, other: Problem) -> Bool {
  shown_answer(problem) != shown_answer(other) and surely_differ(solved(problem), solved(other))
}

spec fn may_offer(problem: Problem, filters: Filters) -> Bool {
  uses_nothing_untaught(problem, filters.untaught)
    and is_in_depths(problem, filters)
    and Pick.of(problem, 'x') is not none
}

// Reordering what's typed changes nothing. Nor can its letter, which a formula doesn't hold.
pub proof fn order_never_matters(a: Formula, b: Formula, filters: Filters) {
  require is_reordering(a, b)
  claim if fresh_problems(a, filters) returns fresh { fresh_problems(b, filters) == fresh }

  canonical_ignores_order(a, b)
}

fn fresh_for(formula: Formula, filters: Filters) -> Fresh {
  require not formula.has_blank()
  claim is_good_list(
    result.problems,
    Problem(formula, method: method_for(filters.untaught)),
    filters,
  )
  claim every problem in result.problems { problem.formula != canonical(formula) }

  if is_too_long(formula) { return Fresh { is_too_long: true } }

  // No change does away with a layer, or with any rule but the constant multiple in 3/√x. So these
  // would hold back every proposal, and finding that out one by one would be slow.
  missed = Problem(formula, method: method_for(filters.untaught))
  missing_rules = untaught_in(missed, filters)
  is_held_for_depth = not filters.allows(missed.depth) and not filters.allows(missed.depth + 1)
  if is_held_for_depth or missing_rules.any(rule => rule != :multiple) {
    return Fresh { missing_rules, is_held_for_depth }
  }

  var chooser = Chooser(missed, filters)
  chooser.consider_new(swapped(missed.formula))
  if not chooser.is_full() { chooser.consider_new(gained(missed.formula)) }
  if not chooser.is_full() { chooser.consider_multiples() }
  chooser.fresh
}

// `answers`, `earlier` and `cores` have the answers as they're shown, the same as formulas, and the
// coefficientless forms, of the problems that have been chosen and of the missed one.
type Chooser {
  missed: Problem,
  filters: Filters,
  fresh: Fresh = Fresh {},
  answers: Set<Text>,
  earlier: List<Solved>,
  cores: Set<Formula>,
  multiples: List<Proposal> = [],
}
  claim is_good_list(@fresh.problems, @missed, @filters)
  claim @answers.has(shown_answer(@missed)) and @earlier.has(solved(@missed))
  claim every problem in @fresh.problems {
    @answers.has(shown_answer(problem)) and @earlier.has(solved(problem))
  }

fn Chooser.new(missed: Problem, filters: Filters) -> Chooser {
  first = solved(missed)
  Chooser {
    missed,
    filters,
    answers: Set.of([text_of(first.answer)]),
    earlier: [first],
    cores: Set.of([without_coefficient(missed.formula)]),
  }
}

fn Chooser.is_full(self) -> Bool { @fresh.problems.size >= max_problems }

// Those that only have another coefficient in front are put off until last.
fn Chooser.consider_new(edit self, take proposals: List<Proposal>) {
  for proposal in take proposals {
    if @cores.has(without_coefficient(proposal.formula)) {
      @multiples.push(proposal)
    } else {
      @consider(proposal)
    }
  }
}

fn Chooser.consider_multiples(edit self) {
  earlier = [@missed.formula] + @fresh.problems.map(problem => problem.formula)
  for proposal in @multiples.take() + multiplied(earlier) { @consider(proposal) }
}

// Working a problem out is slow, and tidying its answer is slower. So one that would be held back
// is dropped as soon as it's known to give no new reason.
fn Chooser.consider(edit self, proposal: Proposal) {
  if @is_full() { return }
  if @fresh.is_held_for_depth and not @filters.allows(layers(proposal.formula)) { return }

  problem = vetted(proposal, @missed) else return
  (is_in_range, missing) = (@filters.allows(problem.depth), untaught_in(problem, @filters))
  if is_in_range
      and not missing.is_empty()
      and missing.all(rule => @fresh.missing_rules.has(rule)) {
    return
  }

  candidate = solved(problem)
  answer = text_of(candidate.answer)
  if @answers.has(answer) or not @earlier.all(other => surely_differ(candidate, other)) { return }
  if Pick.of(problem, 'x') is none { return }
  if not is_in_range {
    @fresh.is_held_for_depth = true
  } else if not missing.is_empty() {
    @fresh.missing_rules =
      Rule.all.filter(rule => missing.has(rule) or @fresh.missing_rules.has(rule))
  } else {
    @answers.add(answer)
    @earlier.push(candidate)
    @cores.add(without_coefficient(problem.formula))
    @fresh.problems.push(problem)
  }
}

fn untaught_in(problem: Problem, filters: Filters) -> List<Rule> {
  claim result.is_empty() == uses_nothing_untaught(problem, filters.untaught)

  problem.rules.filter(rule => filters.untaught.has(rule))
}

spec fn shown_answer(problem: Problem) -> Text { text_of(problem.answer()) }

fn solved(problem: Problem) -> Solved {
  Solved { formula: problem.formula, answer: problem.answer() }
}

// A coefficient may be a fraction, with a part on each side of the bar.
fn without_coefficient(formula: Formula) -> Formula {
  match formula {
    :minus | :number(_) => :number(1)
    :product(_) | :quotient(_, _) => product_of([formula.map_parts(without_coefficient)])
    else => formula
  }
}
