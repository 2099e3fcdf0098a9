// Fits a pattern to a whole formula. Both have to be canonical, so that `==` ignores order.
import ../formulas/formula { Blank, Formula, Function }

part proofs/fitting

// What a named blank stands for at one of the places where it's used.
pub data Meaning { name: Text, formula: Formula }

// `marked` is the formula with a mark around whatever filled each blank.
pub data Fit { marked: Formula, meanings: List<Meaning> = [] }

// The two operations whose parts can be reordered and regrouped.
pub type Join = sum | product

pub data Split { taken: List<Formula>, rest: List<Formula> }

pub fn fit(pattern: Formula, formula: Formula) -> Fit? {
  claim if result is some(found) {
    has_one_meaning_each(found.meanings) and is_instance(pattern, formula, found.meanings)
  }

  claim (result is not none) == has_shape(formula, pattern)

  fits(pattern, formula).first_where(found => is_consistent(found.meanings))
}

// Whether the formula is the pattern with its blanks filled in, with one expression for each name.
pub spec fn has_shape(formula: Formula, pattern: Formula) -> Bool {
  any meanings: List<Meaning> {
    has_one_meaning_each(meanings) and is_instance(pattern, formula, meanings)
  }
}

pub spec fn has_one_meaning_each(meanings: [Meaning]) -> Bool {
  every a in meanings {
    every b in meanings {
      if a.name == b.name { a.formula == b.formula }
    }
  }
}

// Whether filling in the pattern's blanks gives the formula, up to the order and grouping of sums
// and products, when each named blank is filled with one of its `meanings`.
pub spec fn is_instance(pattern: Formula, formula: Formula, meanings: [Meaning]) -> Bool {
  match (pattern, formula) {
    (:blank(blank), _) => can_fill(blank, formula, meanings)
    (:sum(patterns), :sum(items)) => are_instances(:sum, patterns, items, meanings)
    (:product(patterns), :product(items)) => are_instances(:product, patterns, items, meanings)
    (:quotient(p, q), :quotient(a, b)) | (:power(p, q), :power(a, b)) =>
      is_instance(p, a, meanings) and is_instance(q, b, meanings)
    (:call(wanted, p), :call(found, a)) =>
      (wanted == found or (wanted == :trig and found.is_trig())) and is_instance(p, a, meanings)
    else => pattern == formula
  }
}

pub spec fn can_fill(blank: Blank, formula: Formula, meanings: [Meaning]) -> Bool {
  formula != :minus and match blank {
    :anything => true
    :constant => formula.is_constant()
    :named(name) => meanings.has(Meaning { name, formula })
  }
}

// Whether all of the items can be dealt out so that each pattern gets an instance of itself. Only a
// blank can take several.
pub spec fn are_instances(
  join: Join,
  patterns: [Formula],
  items: [Formula],
  meanings: [Meaning],
) -> Bool {
  if patterns.is_empty() { return items.is_empty() }
  if patterns.size > items.size { return false }
  any split in splits(items) {
    (split.taken.size == 1 or (split.taken.size > 1 and patterns[0] is :blank(_)))
      and is_instance(patterns[0], join.of(split.taken), meanings)
      and are_instances(join, patterns[1..], split.rest, meanings)
  }
}

// Whether each item has gone to one side or the other, and both sides have kept their order.
pub spec fn is_split(taken: [Formula], rest: [Formula], items: [Formula]) -> Bool {
  if items.is_empty() { return taken.is_empty() and rest.is_empty() }
  (taken.size > 0 and taken[0] == items[0] and is_split(taken[1..], rest, items[1..]))
    or (rest.size > 0 and rest[0] == items[0] and is_split(taken, rest[1..], items[1..]))
}

fn is_consistent(meanings: [Meaning]) -> Bool {
  not meanings.any(a => meanings.any(b => a.name == b.name and a.formula != b.formula))
}

// Every way to fit the pattern, before asking whether its named blanks agree.
fn fits(pattern: Formula, formula: Formula) -> List<Fit> {
  claim every found in result { is_instance(pattern, formula, found.meanings) }
  claim every meanings: List<Meaning> {
    if is_instance(pattern, formula, meanings) { has_fit_within(result, meanings) }
  }

  match (pattern, formula) {
    (:blank(blank), _) => fits_of_blank(blank, formula)
    (:sum(patterns), :sum(terms)) => fits_of_parts(:sum, patterns, terms)
    (:product(patterns), :product(factors)) => fits_of_parts(:product, patterns, factors)
    (:quotient(p, q), :quotient(a, b)) =>
      pairings(fits(p, a), fits(q, b), (x, y) => :quotient(x, y))
    (:power(p, q), :power(a, b)) => pairings(fits(p, a), fits(q, b), (x, y) => :power(x, y))
    (:call(wanted, p), :call(function, a)) if accepts(wanted, function) => fits(p, a)
      .map(found => Fit { marked: :call(function, found.marked), meanings: found.meanings })
    else => if pattern == formula { [Fit { marked: formula }] } else { [] }
  }
}

fn accepts(wanted: Function, function: Function) -> Bool {
  if wanted == :trig { function.is_trig() } else { function == wanted }
}

fn fits_of_blank(blank: Blank, formula: Formula) -> List<Fit> {
  // A sign by itself isn't an expression.
  if formula is :minus { return [] }

  marked = Formula.filled(blank, formula)
  match blank {
    :anything => [Fit { marked }]
    :constant => if formula.is_constant() { [Fit { marked }] } else { [] }
    :named(name) => [Fit { marked, meanings: [Meaning { name, formula }] }]
  }
}

// Deals the items out among the patterns in every possible way. Only a blank can take several.
// The time is exponential in the number of items, which come from the bank and not from the tutor.
fn fits_of_parts(join: Join, patterns: [Formula], items: [Formula]) -> List<Fit> {
  claim every found in result { are_instances(join, patterns, items, found.meanings) }
  claim every meanings: List<Meaning> {
    if are_instances(join, patterns, items, meanings) { has_fit_within(result, meanings) }
  }

  if patterns.is_empty() and items.is_empty() { return [Fit { marked: join.of([]) }] }
  if patterns.is_empty() or patterns.size > items.size { return [] }

  var all = List<Fit>()
  ways = splits(items)
  for at, split in ways {
    invariant every found in all { are_instances(join, patterns, items, found.meanings) }
    invariant every meanings: List<Meaning> {
      every i in 0..at {
        if is_good_start(ways[i], join, patterns, meanings) { has_fit_within(all, meanings) }
      }
    }

    if split.taken.is_empty() or (split.taken.size > 1 and patterns[0] is not :blank(_)) {
      continue
    }

    firsts = fits(patterns[0], join.of(split.taken))
    if firsts.is_empty() { continue }
    others = fits_of_parts(join, patterns[1..], split.rest)
    all.append(pairings(firsts, others, (first, rest) => join.prepend(first, rest)))
  }

  all
}

// Combines each fit of one part with each fit of another.
fn pairings(firsts: [Fit], seconds: [Fit], combine: fn(Formula, Formula) -> Formula) -> List<Fit> {
  claim every both in result { is_pairing(both, firsts, seconds) }
  claim every meanings: List<Meaning> {
    if has_fit_within(firsts, meanings) and has_fit_within(seconds, meanings) {
      has_fit_within(result, meanings)
    }
  }

  var all = List<Fit>()
  for first in firsts {
    for second in seconds {
      all.push(Fit {
        marked: combine(first.marked, second.marked),
        meanings: first.meanings + second.meanings,
      })
    }
  }

  all
}

// Every way to take some of the items. Both sides keep their order, so they stay canonical.
pub fn splits(items: [Formula]) -> List<Split> {
  claim every split in result { is_permutation(split.taken + split.rest, items) }
  claim every split in result { is_split(split.taken, split.rest, items) }
  claim every split: Split {
    if is_split(split.taken, split.rest, items) { result.has(split) }
  }

  [first, ..] = items else return [Split { taken: [], rest: [] }]
  others = splits(items[1..])
  others.map(it => Split { taken: [first] + it.taken, rest: it.rest })
    + others.map(it => Split { taken: it.taken, rest: [first] + it.rest })
}

pub fn Join.of(self, take items: List<Formula>) -> Formula {
  if items is [only] { return only }
  if self == :sum { :sum(items) } else { :product(items) }
}

fn Join.prepend(self, first: Formula, rest: Formula) -> Formula {
  parts = [first] + rest.parts()
  if self == :sum { :sum(parts) } else { :product(parts) }
}
