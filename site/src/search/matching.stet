// Looks for a pattern anywhere inside a formula. Both have to be canonical.
import ../formulas/formula { Formula }
import ./fitting {
  Fit, Join, Split, fit, has_one_meaning_each, has_shape, is_instance, is_marked_right, is_split,
  splits,
}

// A piece of a formula that the pattern fits, and what its named blanks stood for there.
pub data Match { piece: Formula, meanings: List<fitting.Meaning> }

// Prefers the whole formula to any of its pieces.
pub fn find_match(pattern: Formula, formula: Formula) -> Match? {
  claim if result is some(found) { is_sound(pattern, formula, found) }
  claim (result is not none) == contains_shape(formula, pattern)
  claim if has_shape(formula, pattern) { result?.piece == formula }

  if fit(pattern, formula) is some(found) {
    return Match { piece: formula, meanings: found.meanings }
  }

  if fit_group(pattern, formula) is some(group) {
    return Match { piece: group.join.of(group.split.taken), meanings: group.fit.meanings }
  }

  for part in formula.parts() {
    if find_match(pattern, part) is some(found) { return found }
  }

  none
}

pub spec fn is_sound(pattern: Formula, formula: Formula, found: Match) -> Bool {
  is_piece(found.piece, formula, is_joined(pattern))
    and has_one_meaning_each(found.meanings)
    and is_instance(pattern, found.piece, found.meanings)
}

// This is what it means for a problem to match.
pub spec fn contains_shape(formula: Formula, pattern: Formula) -> Bool {
  any piece: Formula {
    is_piece(piece, formula, is_joined(pattern)) and has_shape(piece, pattern)
  }
}

// Only a sum or a product is looked for in a group. A lone blank takes a whole part.
pub spec fn is_joined(pattern: Formula) -> Bool { pattern is :sum(_) | :product(_) }

// Whether the piece is the formula, or is a part or perhaps a group at any depth inside it.
pub spec fn is_piece(piece: Formula, formula: Formula, may_be_group: Bool) -> Bool {
  piece == formula
    or (may_be_group and is_group(piece, formula))
    or any part in formula.parts() { is_piece(piece, part, may_be_group) }
}

// A group is some of a sum's terms or a product's factors, such as the x sin x in 3x sin x.
pub spec fn is_group(piece: Formula, formula: Formula) -> Bool {
  match (piece, formula) {
    (:sum(few), :sum(many)) | (:product(few), :product(many)) => 1 < few.size < many.size
      and any split: Split {
        split.taken == few and is_split(split.taken, split.rest, many)
      }
    else => false
  }
}

pub data GroupFit { join: Join, split: Split, fit: Fit }

// Finds the largest group that the pattern fits.
pub fn fit_group(pattern: Formula, formula: Formula) -> GroupFit? {
  claim if result is some(GroupFit { join, split, fit: found }) {
    formula == join.of(formula.parts())
      and splits(formula.parts()) returns _
      and splits(formula.parts()).has(split)
      and split.taken.size > 1
      and split.rest.size > 0
      and is_group(join.of(split.taken), formula)
      and is_joined(pattern)
      and is_marked_right(found, pattern, join.of(split.taken))
      and has_one_meaning_each(found.meanings)
      and is_instance(pattern, join.of(split.taken), found.meanings)
  }

  claim if result is none and is_joined(pattern) {
    every piece: Formula { not (is_group(piece, formula) and has_shape(piece, pattern)) }
  }

  join: Join = match (pattern, formula) {
    (:sum(few), :sum(many)) if few.size < many.size => :sum
    (:product(few), :product(many)) if few.size < many.size => :product
    else => return none
  }

  groups = splits(formula.parts())
    .filter(split => split.taken.size > 1 and split.rest.size > 0)
    .sorted_by(split => split.rest.size)

  for at, split in groups {
    invariant every i in 0..at { not has_shape(join.of(groups[i].taken), pattern) }

    if fit(pattern, join.of(split.taken)) is some(found) {
      return GroupFit { join, split, fit: found }
    }
  }

  prove every split: Split {
    if is_split(split.taken, split.rest, formula.parts())
        and 1 < split.taken.size < formula.parts().size {
      not has_shape(join.of(split.taken), pattern)
    }
  }

  none
}
