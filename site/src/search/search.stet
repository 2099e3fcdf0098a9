// Searches the bank by shape. What has been taught plays no part here: see shortlist.stet.
import ../calculus/problem { Problem, layers }
import ../formulas/formula { Formula }
import ../formulas/order { canonical, canonical_ignores_order, is_reordering }
import ./likeness { Profile }
import ./loosening { loosenings, with_any_numbers, with_any_trig }
import ./matching { contains_shape, find_match }

// `matches` are places in the bank, best first. They all contain `pattern`, which is what was typed
// unless `is_loosened` is true.
pub data Search { pattern: Formula, matches: List<Int>, is_loosened: Bool = false }

data Ranked { cost: Int, place: Int }
Ranked is Ordered

const enough_matches = 3

// The cheapest match comes first. It costs its distance from what was typed, and these on top.
const cost_of_layer = 5
const cost_of_partial_match = 7
const cost_of_lookalike = 5

pub fn search(bank: [Problem], typed: Formula) -> Search {
  claim lists_the_matches(result.matches, bank, result.pattern, canonical(typed))
  claim result.is_loosened or result.pattern == canonical(typed)

  search_for(bank, canonical(typed))
}

// A formula with no blanks is an example, and is loosened if the bank has too few that contain it.
// One with blanks says just what's wanted, and is never loosened.
fn search_for(bank: [Problem], pattern: Formula) -> Search {
  claim lists_the_matches(result.matches, bank, result.pattern, pattern)
  claim if result.is_loosened { not pattern.has_blank() } else { result.pattern == pattern }
  claim if result.is_loosened {
    bank.count(problem => is_match(problem, pattern, pattern)) < 3 <= result.matches.size
  }

  claim if result.matches.size < 3 and not pattern.has_blank() {
    every looser in loosenings(pattern) {
      bank.count(problem => is_match(problem, looser, pattern)) < 3
    }
  }

  exact = Search { pattern, matches: ranked_matches(bank, pattern, pattern) }
  if exact.matches.size >= enough_matches or pattern.has_blank() { return exact }

  for looser in loosenings(pattern) {
    matches = ranked_matches(bank, looser, pattern)
    if matches.size >= enough_matches {
      return Search { pattern: looser, matches, is_loosened: true }
    }
  }

  exact
}

// Every match is listed once, and nothing else is.
pub spec fn lists_the_matches(
  places: [Int],
  bank: [Problem],
  pattern: Formula,
  typed: Formula,
) -> Bool {
  (every place in places { 0 <= place < bank.size }) and every place, problem in bank {
    places.count_of(place) == if is_match(problem, pattern, typed) { 1 } else { 0 }
  }
}

pub spec fn is_match(problem: Problem, pattern: Formula, typed: Formula) -> Bool {
  contains_shape(problem.formula, pattern) and problem.formula != typed
}

// Reordering what's typed changes nothing. The bank's order can't matter either, since a problem
// only keeps its formula's canonical form.
pub proof fn order_never_matters(bank: [Problem], a: Formula, b: Formula) {
  require is_reordering(a, b)
  claim search(bank, a) == search(bank, b)

  canonical_ignores_order(a, b)
}

// Nor can the Quotient rule tick change whether a problem matches, or how deep it is.
pub proof fn method_never_matters(a: Problem, b: Problem, pattern: Formula, typed: Formula) {
  require a.formula == b.formula
  claim is_match(a, pattern, typed) == is_match(b, pattern, typed) and a.depth == b.depth
}

// The problem that was just missed is left out, since the tutor wants others.
fn ranked_matches(bank: [Problem], pattern: Formula, typed: Formula) -> List<Int> {
  claim lists_the_matches(result, bank, pattern, typed)
  claim result.size == bank.count(problem => is_match(problem, pattern, typed))

  (profile, depth) = (Profile.of(typed), layers(typed))
  var costs = List<Ranked>()
  for place, problem in bank {
    invariant lists_the_matches(costs.map(entry => entry.place), bank[..place], pattern, typed)
    invariant costs.size == bank[..place].count(it => is_match(it, pattern, typed))

    found = find_match(pattern, problem.formula) else continue
    if problem.formula == typed { continue }

    var cost = Profile.of(problem.formula).distance_to(profile)
    cost += (problem.depth - depth).abs() * cost_of_layer
    if found.piece != problem.formula { cost += cost_of_partial_match }
    costs.push(Ranked { cost, place })
  }

  spread_out(bank, costs.sorted()).map(entry => entry.place)
}

// Spreading out lookalikes keeps 2 sin x, 3 sin x and 2 cos x off the same shortlist.
fn spread_out(bank: [Problem], costs: [Ranked]) -> List<Ranked> {
  claim is_permutation(result.map(entry => entry.place), costs.map(entry => entry.place))

  var spread = List<Ranked>(), lookalikes = Map<Formula, Int>()
  for Ranked { cost, place } in costs {
    edit seen = lookalikes.get_or_insert(with_any_trig(with_any_numbers(bank[place].formula)), 0)
    spread.push(Ranked { cost: cost + seen * cost_of_lookalike, place })
    seen += 1
  }

  spread.sorted()
}
