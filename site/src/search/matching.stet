// Looks for a pattern anywhere inside a formula. Both have to be canonical.
import ../formulas/formula { Formula }
import ./fitting { Join, fit, has_one_meaning_each, is_instance, splits }

// A piece of a formula that the pattern fits, and what its named blanks stood for there.
pub data Match { piece: Formula, meanings: List<fitting.Meaning> }

// Prefers the whole formula to any of its pieces.
pub fn find_match(pattern: Formula, formula: Formula) -> Match? {
  claim if result is some(found) { is_sound(pattern, found) }

  if fit(pattern, formula) is some(found) {
    return Match { piece: formula, meanings: found.meanings }
  }

  for group in groups(pattern, formula) {
    if fit(pattern, group.piece) is some(found) {
      return Match { piece: group.piece, meanings: found.meanings }
    }
  }

  for part in formula.parts() {
    if find_match(pattern, part) is some(found) { return found }
  }

  none
}

pub spec fn is_sound(pattern: Formula, found: Match) -> Bool {
  has_one_meaning_each(found.meanings) and is_instance(pattern, found.piece, found.meanings)
}

// Marks each outermost match, and whatever filled its blanks.
pub fn highlighted(pattern: Formula, formula: Formula) -> Formula {
  if fit(pattern, formula) is some(found) { return :matched(found.marked) }
  for group in groups(pattern, formula) {
    found = fit(pattern, group.piece) else continue
    rest = highlighted(pattern, group.rest)
    others = if group.join == :sum { rest.terms() } else { rest.factors() }
    return group.join.of([Formula.matched(found.marked)] + others)
  }

  formula.map_parts(part => highlighted(pattern, part))
}

// Some of a sum's terms or a product's factors, such as the x sin x in 3x sin x.
type Group { join: Join, piece: Formula, rest: Formula }

// The groups that the pattern might fit, largest first.
fn groups(pattern: Formula, formula: Formula) -> List<Group> {
  join: Join = match (pattern, formula) {
    (:sum(few), :sum(many)) if few.size < many.size => :sum
    (:product(few), :product(many)) if few.size < many.size => :product
    else => return []
  }

  splits(formula.parts())
    .filter(split => split.taken.size > 1 and split.rest.size > 0)
    .sorted_by(split => split.rest.size)
    .map(split => Group { join, piece: join.of(split.taken), rest: join.of(split.rest) })
}
