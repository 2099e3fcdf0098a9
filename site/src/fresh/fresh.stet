// Chooses the fresh problems that are offered for a missed one.
import ../calculus/problem { Problem, is_too_long, layers }
import ../calculus/rules { Rule, method_for }
import ../calculus/values { Solved, surely_differ }
import ../formulas/formula { Formula, product_of }
import ../formulas/order { canonical, canonical_ignores_order, is_reordering }
import ../search/shortlist { Filters, is_in_depths, uses_nothing_untaught }
import ../typesetting/plain_text { text_of }
import ../worksheet/sheet { Pick }
import ./proposals { Proposal, gained, multiplied, swapped }
import ./vetting { has_no_new_exact_root, is_like, vetted }

const max_problems = 12

// If there are few problems, the other fields say what held more back.
pub data Fresh {
  problems: List<Problem> = [],
  missing_rules: List<Rule> = [],
  is_held_for_depth: Bool = false,
  is_too_long: Bool = false,
}

// `typed` has no blanks.
pub fn fresh_problems(typed: Formula, filters: Filters) -> Fresh {
  spec missed = Problem(canonical(typed), method: method_for(filters.untaught))
  claim is_good_list(result.problems, missed, filters)

  // The tutor is never handed the problem that she has just explained.
  claim every problem in result.problems { problem.formula != canonical(typed) }

  fresh_for(canonical(typed), filters)
}

spec fn is_good_list(problems: [Problem], missed: Problem, filters: Filters) -> Bool {
  problems.size <= 12
    and (every problem in problems { has_no_new_exact_root(problem, missed) })
    and (every problem in problems { is_like(problem, missed) and may_offer(problem, filters) })
    and every later, problem in problems {
      has_another_answer(problem, missed)
        and every earlier in 0..later { has_another_answer(problem, problems[earlier]) }
    }
}

spec fn has_another_answer(problem: Problem, other: Problem) -> Bool {
  shown_answer(problem) != shown_answer(other) and surely_differ(solved(problem), solved(other))
}

spec fn may_offer(problem: Problem, filters: Filters) -> Bool {
  uses_nothing_untaught(problem, filters.untaught)
    and is_in_depths(problem, filters)
    and Pick.of(problem, 'x') is not none
}

// Reordering what's typed changes nothing. Nor can its letter, which a formula doesn't hold.
pub proof fn order_never_matters(a: Formula, b: Formula, filters: Filters) {
  require is_reordering(a, b)
  claim if fresh_problems(a, filters) returns fresh { fresh_problems(b, filters) == fresh }

  canonical_ignores_order(a, b)
}

fn fresh_for(formula: Formula, filters: Filters) -> Fresh {
  require not formula.has_blank()
  claim is_good_list(
    result.problems,
    Problem(formula, method: method_for(filters.untaught)),
    filters,
  )
  claim every problem in result.problems { problem.formula != canonical(formula) }

  if is_too_long(formula) { return Fresh { is_too_long: true } }

  // No change does away with a layer, or with any rule but the constant multiple in 3/√x. So these
  // would hold back every proposal, and finding that out one by one would be slow.
  missed = Problem(formula, method: method_for(filters.untaught))
  missing_rules = untaught_in(missed, filters)
  is_held_for_depth = not filters.allows(missed.depth) and not filters.allows(missed.depth + 1)
  if is_held_for_depth or missing_rules.any(rule => rule != :multiple) {
    return Fresh { missing_rules, is_held_for_depth }
  }

  var chooser = Chooser(missed, filters)
  var put_off = chooser.consider_all_but_multiples(swapped(missed.formula))
  if not chooser.is_full() {
    put_off.append(chooser.consider_all_but_multiples(gained(missed.formula)))
  }

  if not chooser.is_full() { chooser.consider_multiples(put_off) }
  chooser.fresh
}

// What's kept of the missed problem and of each chosen one, to compare later proposals with.
data Entry { solved: Solved, shown_answer: Text, without_coefficient: Formula }

fn Entry.of(problem: Problem) -> Entry {
  found = solved(problem)
  Entry {
    shown_answer: text_of(found.answer),
    solved: found,
    without_coefficient: without_coefficient(problem.formula),
  }
}

fn Entry.has_new_answer(self, earlier: [Entry]) -> Bool {
  earlier.all(other => @shown_answer != other.shown_answer)
    and earlier.all(other => surely_differ(@solved, other.solved))
}

type Chooser { missed: Problem, filters: Filters, fresh: Fresh = Fresh {}, earlier: List<Entry> }
  claim is_good_list(@fresh.problems, @missed, @filters)
  claim is_entered(@missed, @earlier)
  claim every problem in @fresh.problems { is_entered(problem, @earlier) }

spec fn is_entered(problem: Problem, entries: [Entry]) -> Bool {
  any entry in entries {
    entry.solved == solved(problem) and entry.shown_answer == shown_answer(problem)
  }
}

fn Chooser.new(missed: Problem, filters: Filters) -> Chooser {
  Chooser { missed, filters, earlier: [Entry.of(missed)] }
}

fn Chooser.is_full(self) -> Bool { @fresh.problems.size >= max_problems }

// A multiple is an earlier problem with another coefficient in front. Those are returned, so that
// they can come last.
fn Chooser.consider_all_but_multiples(edit self, take proposals: List<Proposal>) -> List<Proposal> {
  var multiples = List<Proposal>()
  for proposal in take proposals {
    bare = without_coefficient(proposal.formula)
    if @earlier.any(entry => entry.without_coefficient == bare) {
      multiples.push(proposal)
    } else {
      @consider(proposal)
    }
  }

  multiples
}

fn Chooser.consider_multiples(edit self, take put_off: List<Proposal>) {
  formulas = @earlier.map(entry => entry.solved.formula)
  for proposal in put_off + multiplied(formulas) { @consider(proposal) }
}

fn Chooser.consider(edit self, proposal: Proposal) {
  if @can_skip(proposal) { return }

  problem = vetted(proposal, @missed) else return
  match reason_to_hold(problem, @filters) {
    none => @offer(problem)
    some(reason) => @hold_back(problem, reason)
  }
}

// Vetting is slow, so it's skipped where neither the list nor its reasons could change.
fn Chooser.can_skip(self, proposal: Proposal) -> Bool {
  @is_full() or (@fresh.has_reason(:depth) and not @filters.allows(layers(proposal.formula)))
}

fn Chooser.offer(edit self, take problem: Problem) {
  proved require not @is_full() and reason_to_hold(problem, @filters) is none
  proved require is_like(problem, @missed) and has_no_new_exact_root(problem, @missed)

  @earlier.push(@entry_for(problem) else return)
  @fresh.problems.push(problem)
}

// A filter is only blamed for a problem that would have been offered without it. That's slow to
// tell, so it's asked last.
fn Chooser.hold_back(edit self, problem: Problem, reason: Reason) {
  if not @fresh.has_reason(reason) and @entry_for(problem) is not none { @fresh.add_reason(reason) }
}

// This is none unless the problem's answer is new, and it can be saved on the worksheet.
fn Chooser.entry_for(self, problem: Problem) -> Entry? {
  entry = Entry.of(problem)
  if entry.has_new_answer(@earlier) and Pick.of(problem, 'x') is not none { entry } else { none }
}

// Why the filters hold a problem back.
type Reason = depth | untaught(List<Rule>)

fn reason_to_hold(problem: Problem, filters: Filters) -> Reason? {
  if not filters.allows(problem.depth) { return :depth }
  missing = untaught_in(problem, filters)
  if missing.is_empty() { none } else { :untaught(missing) }
}

fn Fresh.has_reason(self, reason: Reason) -> Bool {
  match reason {
    :depth => @is_held_for_depth
    :untaught(rules) => rules.all(rule => @missing_rules.has(rule))
  }
}

fn Fresh.add_reason(edit self, reason: Reason) {
  match reason {
    :depth => @is_held_for_depth = true
    :untaught(rules) =>
      @missing_rules = Rule.all.filter(rule => rules.has(rule) or @missing_rules.has(rule))
  }
}

fn untaught_in(problem: Problem, filters: Filters) -> List<Rule> {
  claim result.is_empty() == uses_nothing_untaught(problem, filters.untaught)

  problem.rules.filter(rule => filters.untaught.has(rule))
}

spec fn shown_answer(problem: Problem) -> Text { text_of(problem.answer()) }

fn solved(problem: Problem) -> Solved {
  Solved { formula: problem.formula, answer: problem.answer() }
}

// A coefficient may be a fraction, with a part on each side of the bar.
fn without_coefficient(formula: Formula) -> Formula {
  match formula {
    :minus | :number(_) => :number(1)
    :product(_) | :quotient(_, _) => product_of([formula.map_parts(without_coefficient)])
    else => formula
  }
}
