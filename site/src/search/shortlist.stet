// Decides which of a search's matches are offered.
import ../calculus/problem { Problem }
import ../calculus/rules { Rule }

// The top of the slider, which stands for this depth or more. Only a typed problem, or one that's
// made from it, can be deeper.
pub const deepest = 4

pub data Filters { untaught: List<Rule> = [], least_depth: Int = 1, most_depth: Int = deepest }

pub fn Filters.allows(self, depth: Int) -> Bool {
  @least_depth <= min(depth, deepest) <= @most_depth
}

// `problems` is one page of the matches that pass the filters, of which there are `total`. The
// others are counted once each, and `missing_rules` are the untaught rules that they need.
pub data Shortlist {
  problems: List<Problem>,
  total: Int,
  held_for_depth: Int,
  held_for_rules: Int,
  missing_rules: List<Rule>,
}

pub type PageSize = Int where 1 <= it <= 100

pub fn shortlist(
  bank: [Problem],
  matches: [Int],
  filters: Filters,
  page: Size = 0,
  page_size: PageSize = 3,
) -> Shortlist {
  claim every problem in result.problems { uses_nothing_untaught(problem, filters.untaught) }
  claim every problem in result.problems { is_in_depths(problem, filters) }
  claim every problem in result.problems {
    any place in matches { bank[place] == problem }
  }

  // Nothing else is held back: the pages go through all the suitable matches, in their order.
  spec in_depths = matches.filter(place => is_in_depths(bank[place], filters))
  spec suitable = in_depths.filter(place => uses_nothing_untaught(bank[place], filters.untaught))
  claim result.total == suitable.size
  claim result.problems.size == max(0, min(page_size, suitable.size - page * page_size))
  claim every i, problem in result.problems { problem == bank[suitable[page * page_size + i]] }

  // What the tutor is told about the others is true.
  claim result.held_for_depth == matches.size - in_depths.size
  claim result.held_for_rules == in_depths.size - suitable.size
  claim every rule: Rule {
    result.missing_rules.has(rule)
      == (filters.untaught.has(rule) and in_depths.any(place => bank[place].rules.has(rule)))
  }

  in_range = matches.filter(place => filters.allows(bank[place].depth))
  offered = in_range.filter(place => is_taught(bank[place], filters.untaught))
  prove in_range == in_depths
  prove offered == suitable
  start = min(page * page_size, offered.size)
  Shortlist {
    problems: offered[start..min(start + page_size, offered.size)].map(place => bank[place]),
    total: offered.size,
    held_for_depth: matches.size - in_range.size,
    held_for_rules: in_range.size - offered.size,
    missing_rules: Rule.all.filter(
      rule => filters.untaught.has(rule) and in_range.any(place => bank[place].rules.has(rule))
    ),
  }
}

pub spec fn is_in_depths(problem: Problem, filters: Filters) -> Bool {
  if problem.depth >= 4 { return filters.least_depth <= 4 <= filters.most_depth }
  filters.least_depth <= problem.depth <= filters.most_depth
}

pub fn is_taught(problem: Problem, untaught: [Rule]) -> Bool {
  claim result == uses_nothing_untaught(problem, untaught)

  not untaught.any(rule => problem.rules.has(rule))
}

// This goes by the lines that the student would be shown, and not by the problem's summary of them.
pub spec fn uses_nothing_untaught(problem: Problem, untaught: [Rule]) -> Bool {
  every line in problem.working {
    every rule in line.rules { not untaught.has(rule) }
  }
}
