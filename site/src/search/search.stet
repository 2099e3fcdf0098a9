// Searches the bank by shape. What has been taught plays no part here: see shortlist.stet.
import ../calculus/problem { Problem }
import ../formulas/formula { Formula }
import ../formulas/order { canonical, canonical_ignores_order, is_reordering }
import ./matching { find_match }
import ./widening { widenings, with_any_numbers, with_any_trig }

// `matches` are places in the bank, best first. They all contain `pattern`, which is what was typed
// unless `is_widened` is true.
pub data Search { pattern: Formula, matches: List<Int>, is_widened: Bool = false }

const enough_matches = 3

// The cheapest match comes first. It costs one for each of its symbols, and these on top.
const cost_of_layer = 2
const cost_of_partial_match = 4
const cost_of_lookalike = 5

pub fn search(bank: [Problem], typed: Formula) -> Search { search_for(bank, canonical(typed)) }

// A formula with no blanks is an example, and is widened if the bank has too few that contain it.
// One with blanks says just what's wanted, and is never widened.
fn search_for(bank: [Problem], pattern: Formula) -> Search {
  claim all_match(bank, result.matches, result.pattern)
  claim if result.is_widened { not pattern.has_blank() } else { result.pattern == pattern }

  exact = Search { pattern, matches: ranked_matches(bank, pattern, pattern) }
  if exact.matches.size >= enough_matches or pattern.has_blank() { return exact }

  for wider in widenings(pattern) {
    matches = ranked_matches(bank, wider, pattern)
    if matches.size >= enough_matches {
      return Search { pattern: wider, matches, is_widened: true }
    }
  }

  exact
}

pub spec fn all_match(bank: [Problem], places: [Int], pattern: Formula) -> Bool {
  every place in places {
    0 <= place < bank.size and find_match(pattern, bank[place].formula) is not none
  }
}

// Reordering what's typed changes nothing. The bank's order can't matter either, since a problem
// only keeps its formula's canonical form.
pub proof fn order_never_matters(bank: [Problem], a: Formula, b: Formula) {
  require is_reordering(a, b)
  claim search(bank, a) == search(bank, b)

  canonical_ignores_order(a, b)
}

// The problem that was just missed is left out, since the tutor wants others.
fn ranked_matches(bank: [Problem], pattern: Formula, missed: Formula) -> List<Int> {
  claim all_match(bank, result, pattern)

  var costs = List<(Int, Int)>(), lookalikes = Map<Formula, Int>()
  for place, problem in bank {
    invariant all_match(bank, costs.map(entry => entry.1), pattern)

    found = find_match(pattern, problem.formula) else continue
    if problem.formula == missed { continue }

    // Spreading out lookalikes keeps 2 sin x, 3 sin x and 2 cos x off the same shortlist.
    edit seen = lookalikes.get_or_insert(with_any_trig(with_any_numbers(problem.formula)), 0)
    var cost = problem.formula.size() + problem.depth * cost_of_layer + seen * cost_of_lookalike
    if found.piece != problem.formula { cost += cost_of_partial_match }
    costs.push((cost, place))
    seen += 1
  }

  costs.sorted().map(entry => entry.1)
}
