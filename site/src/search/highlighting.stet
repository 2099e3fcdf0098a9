// Marks where a pattern matches in a formula. Both have to be canonical.
import ../formulas/formula { Formula }
import ./fitting {
  Meaning, are_marked_copies, fit, has_one_meaning_each, is_filled_in, is_marked_copy,
}
import ./matching { GroupFit, contains_shape, fit_group }

// Marks each outermost match, and whatever filled its blanks.
pub fn highlighted(pattern: Formula, formula: Formula) -> Formula {
  require is_plain(formula)
  claim is_highlighting(result, pattern, formula)

  if fit(pattern, formula) is some(found) { return :matched(found.marked) }
  if fit_group(pattern, formula) is some(GroupFit { join, split, fit: found }) {
    rest = highlighted(pattern, join.of(split.rest))
    is_several = split.rest.size > 1 and rest is :sum(_) | :product(_)
    others: List<Formula> = if is_several { rest.parts() } else { [rest] }
    prove every other in others { marks_only_matches(pattern, other) }
    parts = [Formula.matched(found.marked)] + others
    prove are_marked_copies(join, parts[1..], split.rest)
    prove are_marked_copies(join, parts, formula.parts())
    return join.of(parts)
  }

  match formula {
    :sum(terms) => :sum(each_highlighted(pattern, terms))
    :product(factors) => :product(each_highlighted(pattern, factors))
    else => formula.map_parts(part => highlighted(pattern, part))
  }
}

// This is a loop because the prover doesn't follow a recursion through `map`.
fn each_highlighted(pattern: Formula, parts: [Formula]) -> List<Formula> {
  claim result.size == parts.size
  claim every i, part in parts { is_highlighting(result[i], pattern, part) }

  var marked = List<Formula>()
  for part in parts { marked.push(highlighted(pattern, part)) }
  marked
}

// What's shown is still the problem. It has a highlight just if it matches, and each is a match.
pub spec fn is_highlighting(shown: Formula, pattern: Formula, formula: Formula) -> Bool {
  is_marked_copy(shown, formula)
    and (if contains_shape(formula, pattern) { has_mark(shown) } else { shown == formula })
    and marks_only_matches(pattern, shown)
}

pub fn is_plain(formula: Formula) -> Bool {
  claim result == not has_mark(formula)

  formula is not :matched(_) | :filled(_, _) and formula.parts().all(is_plain)
}

pub spec fn has_mark(formula: Formula) -> Bool {
  formula is :matched(_) | :filled(_, _) or any part in formula.parts() { has_mark(part) }
}

// Whether each highlight is the pattern with its blanks filled in, with one expression for each
// name, and nothing outside a highlight is marked as filling a blank.
pub spec fn marks_only_matches(pattern: Formula, marked: Formula) -> Bool {
  match marked {
    :matched(inner) => any meanings: List<Meaning> {
      has_one_meaning_each(meanings) and is_filled_in(pattern, inner, meanings)
    }
    :filled(_, _) => false
    else => every part in marked.parts() { marks_only_matches(pattern, part) }
  }
}
