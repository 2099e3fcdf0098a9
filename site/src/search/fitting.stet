// Fits a pattern to a whole formula. Both have to be canonical, so that `==` ignores order.
import ../formulas/formula { Blank, Formula, Function }

part proofs/fitting

// What a named blank stands for at one of the places where it's used.
pub data Meaning { name: Text, formula: Formula }

// `marked` is the formula with a mark around whatever filled each blank.
pub data Fit { marked: Formula, meanings: List<Meaning> = [] }

// The two operations whose parts can be reordered and regrouped.
pub type Join = sum | product

pub data Split { taken: List<Formula>, rest: List<Formula> }

pub fn fit(pattern: Formula, formula: Formula) -> Fit? {
  claim if result is some(found) {
    has_one_meaning_each(found.meanings) and is_instance(pattern, formula, found.meanings)
  }

  claim (result is not none) == has_shape(formula, pattern)
  claim if result is some(found) { is_marked_right(found, pattern, formula) }

  fits(pattern, formula).first_where(found => is_consistent(found.meanings))
}

// Whether the formula is the pattern with its blanks filled in, with one expression for each name.
pub spec fn has_shape(formula: Formula, pattern: Formula) -> Bool {
  any meanings: List<Meaning> {
    has_one_meaning_each(meanings) and is_instance(pattern, formula, meanings)
  }
}

pub spec fn has_one_meaning_each(meanings: [Meaning]) -> Bool {
  every a in meanings {
    every b in meanings {
      if a.name == b.name { a.formula == b.formula }
    }
  }
}

// Whether filling in the pattern's blanks gives the formula, up to the order and grouping of sums
// and products, when each named blank is filled with one of its `meanings`.
pub spec fn is_instance(pattern: Formula, formula: Formula, meanings: [Meaning]) -> Bool {
  match (pattern, formula) {
    (:blank(blank), _) => can_fill(blank, formula, meanings)
    (:sum(patterns), :sum(items)) => are_instances(:sum, patterns, items, meanings)
    (:product(patterns), :product(items)) => are_instances(:product, patterns, items, meanings)
    (:quotient(p, q), :quotient(a, b)) | (:power(p, q), :power(a, b)) =>
      is_instance(p, a, meanings) and is_instance(q, b, meanings)
    (:call(wanted, p), :call(found, a)) =>
      (wanted == found or (wanted == :trig and found.is_trig())) and is_instance(p, a, meanings)
    else => pattern == formula
  }
}

pub spec fn can_fill(blank: Blank, formula: Formula, meanings: [Meaning]) -> Bool {
  formula != :minus and match blank {
    :anything => true
    :constant => formula.is_constant()
    :named(name) => meanings.has(Meaning { name, formula })
  }
}

// Whether all of the items can be dealt out so that each pattern gets an instance of itself. Only a
// blank can take several.
pub spec fn are_instances(
  join: Join,
  patterns: [Formula],
  items: [Formula],
  meanings: [Meaning],
) -> Bool {
  if patterns.is_empty() { return items.is_empty() }
  if patterns.size > items.size { return false }
  any split in splits(items) {
    (split.taken.size == 1 or (split.taken.size > 1 and patterns[0] is :blank(_)))
      and is_instance(patterns[0], join.of(split.taken), meanings)
      and are_instances(join, patterns[1..], split.rest, meanings)
  }
}

// Whether each item has gone to one side or the other, and both sides have kept their order.
pub spec fn is_split(taken: [Formula], rest: [Formula], items: [Formula]) -> Bool {
  if items.is_empty() { return taken.is_empty() and rest.is_empty() }
  (taken.size > 0 and taken[0] == items[0] and is_split(taken[1..], rest, items[1..]))
    or (rest.size > 0 and rest[0] == items[0] and is_split(taken, rest[1..], items[1..]))
}

// What's marked can be read both as the formula, and as the pattern with its blanks filled in.
pub spec fn is_marked_right(found: Fit, pattern: Formula, formula: Formula) -> Bool {
  is_marked_copy(found.marked, formula) and is_filled_in(pattern, found.marked, found.meanings)
}

// Whether `marked` is the pattern with each blank replaced by that blank's mark, around something
// that can fill it.
pub spec fn is_filled_in(pattern: Formula, marked: Formula, meanings: [Meaning]) -> Bool {
  match (pattern, marked) {
    (:blank(blank), _) =>
      marked is :filled(label, inner) and label == blank and can_fill(blank, inner, meanings)
    (:sum(patterns), :sum(parts)) | (:product(patterns), :product(parts)) =>
      are_filled_in(patterns, parts, meanings)
    (:quotient(p, q), :quotient(a, b)) | (:power(p, q), :power(a, b)) =>
      is_filled_in(p, a, meanings) and is_filled_in(q, b, meanings)
    (:call(wanted, p), :call(found, a)) =>
      (wanted == found or (wanted == :trig and found.is_trig())) and is_filled_in(p, a, meanings)
    else => pattern == marked
  }
}

pub spec fn are_filled_in(patterns: [Formula], parts: [Formula], meanings: [Meaning]) -> Bool {
  if patterns.is_empty() or parts.is_empty() { return patterns.size == parts.size }
  is_filled_in(patterns[0], parts[0], meanings)
    and are_filled_in(patterns[1..], parts[1..], meanings)
}

// Whether rubbing out the marks gives the formula, up to the order and grouping of sums and
// products.
pub spec fn is_marked_copy(marked: Formula, formula: Formula) -> Bool {
  marked == formula or match (marked, formula) {
    (:matched(inner), _) | (:filled(_, inner), _) => is_marked_copy(inner, formula)
    (:sum(parts), :sum(items)) => are_marked_copies(:sum, parts, items)
    (:product(parts), :product(items)) => are_marked_copies(:product, parts, items)
    (:quotient(p, q), :quotient(a, b)) | (:power(p, q), :power(a, b)) =>
      is_marked_copy(p, a) and is_marked_copy(q, b)
    (:call(f, p), :call(g, a)) => f == g and is_marked_copy(p, a)
    (:derivative(p), :derivative(a)) => is_marked_copy(p, a)
    else => false
  }
}

// Either the parts copy the items one for one, or the first copies some or all of them, and the
// others copy the rest.
pub spec fn are_marked_copies(join: Join, parts: [Formula], items: [Formula]) -> Bool {
  if parts.is_empty() { return items.is_empty() }
  if parts.size == items.size and every i, item in items { is_marked_copy(parts[i], item) } {
    return true
  }

  if parts.size == 1 and items.size > 0 and is_marked_copy(parts[0], join.of(items)) { return true }
  any split in splits(items) {
    split.taken.size > 0
      and is_marked_copy(parts[0], join.of(split.taken))
      and are_marked_copies(join, parts[1..], split.rest)
  }
}

fn is_consistent(meanings: [Meaning]) -> Bool {
  not meanings.any(a => meanings.any(b => a.name == b.name and a.formula != b.formula))
}

// Every way to fit the pattern, before asking whether its named blanks agree.
fn fits(pattern: Formula, formula: Formula) -> List<Fit> {
  claim every found in result { is_instance(pattern, formula, found.meanings) }
  claim every found in result { is_marked_copy(found.marked, formula) }
  claim every found in result { is_filled_in(pattern, found.marked, found.meanings) }
  claim every meanings: List<Meaning> {
    if is_instance(pattern, formula, meanings) { has_fit_within(result, meanings) }
  }

  match (pattern, formula) {
    (:blank(blank), _) => fits_of_blank(blank, formula)
    (:sum(patterns), :sum(terms)) => fits_of_parts(:sum, patterns, terms)
    (:product(patterns), :product(factors)) => fits_of_parts(:product, patterns, factors)
    (:quotient(p, q), :quotient(a, b)) => pairings(fits(p, a), fits(q, b), :quotient)
    (:power(p, q), :power(a, b)) => pairings(fits(p, a), fits(q, b), :power)
    (:call(wanted, p), :call(function, a)) if accepts(wanted, function) => fits(p, a)
      .map(found => Fit { marked: :call(function, found.marked), meanings: found.meanings })
    else => if pattern == formula { [Fit { marked: formula }] } else { [] }
  }
}

fn accepts(wanted: Function, function: Function) -> Bool {
  if wanted == :trig { function.is_trig() } else { function == wanted }
}

fn fits_of_blank(blank: Blank, formula: Formula) -> List<Fit> {
  // A sign by itself isn't an expression.
  if formula is :minus { return [] }

  marked = Formula.filled(blank, formula)
  match blank {
    :anything => [Fit { marked }]
    :constant => if formula.is_constant() { [Fit { marked }] } else { [] }
    :named(name) => [Fit { marked, meanings: [Meaning { name, formula }] }]
  }
}

// Deals the items out among the patterns in every possible way. Only a blank can take several.
// The time is exponential in the number of items, which come from the bank and not from the tutor.
fn fits_of_parts(join: Join, patterns: [Formula], items: [Formula]) -> List<Fit> {
  claim every found in result { are_instances(join, patterns, items, found.meanings) }
  claim every found in result { join.is_top_of(found.marked) }
  claim every found in result { are_marked_copies(join, found.marked.parts(), items) }
  claim every found in result {
    are_filled_in(patterns, found.marked.parts(), found.meanings)
  }

  claim every meanings: List<Meaning> {
    if are_instances(join, patterns, items, meanings) { has_fit_within(result, meanings) }
  }

  if patterns.is_empty() and items.is_empty() { return [Fit { marked: join.of([]) }] }
  if patterns.is_empty() or patterns.size > items.size { return [] }

  var all = List<Fit>()
  for split in splits(items) {
    invariant every found in all { are_instances(join, patterns, items, found.meanings) }

    if split.taken.is_empty() or (split.taken.size > 1 and patterns[0] is not :blank(_)) {
      continue
    }

    firsts = fits(patterns[0], join.of(split.taken))
    if firsts.is_empty() { continue }
    others = fits_of_parts(join, patterns[1..], split.rest)
    all.append(pairings(firsts, others, :first_and_rest(join)))
  }

  all
}

type Pairing = quotient | power | first_and_rest(Join)

fn Pairing.of(self, first: Formula, second: Formula) -> Formula {
  claim @gives(result, first, second)

  match self {
    :quotient => :quotient(first, second)
    :power => :power(first, second)
    :first_and_rest(:sum) => :sum([first] + second.parts())
    :first_and_rest(:product) => :product([first] + second.parts())
  }
}

// Combines each fit of one part with each fit of another.
fn pairings(firsts: [Fit], seconds: [Fit], pairing: Pairing) -> List<Fit> {
  claim every both in result {
    any first in firsts {
      any second in seconds {
        pairing.gives(both.marked, first.marked, second.marked)
          and is_within(first.meanings, both.meanings)
          and is_within(second.meanings, both.meanings)
      }
    }
  }

  claim every meanings: List<Meaning> {
    if has_fit_within(firsts, meanings) and has_fit_within(seconds, meanings) {
      has_fit_within(result, meanings)
    }
  }

  var all = List<Fit>()
  for first in firsts {
    for second in seconds {
      all.push(Fit {
        marked: pairing.of(first.marked, second.marked),
        meanings: first.meanings + second.meanings,
      })
    }
  }

  all
}

// Every way to take some of the items. Both sides keep their order, so they stay canonical.
pub fn splits(items: [Formula]) -> List<Split> {
  claim every split in result { is_permutation(split.taken + split.rest, items) }
  claim every split in result { is_split(split.taken, split.rest, items) }
  claim every split: Split {
    if is_split(split.taken, split.rest, items) { result.has(split) }
  }

  [first, ..] = items else return [Split { taken: [], rest: [] }]
  others = splits(items[1..])
  others.map(it => Split { taken: [first] + it.taken, rest: it.rest })
    + others.map(it => Split { taken: it.taken, rest: [first] + it.rest })
}

pub fn Join.of(self, take items: List<Formula>) -> Formula {
  if items is [only] { return only }
  if self == :sum { :sum(items) } else { :product(items) }
}

pub spec fn Join.is_top_of(self, formula: Formula) -> Bool {
  if self == :sum { formula is :sum(_) } else { formula is :product(_) }
}
