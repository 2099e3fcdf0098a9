// Finds what a student would simplify before starting: like terms, and repeated or canceling
// factors.
import ../algebra/fraction { DividesByZero, TooLarge }
import ../algebra/modular_factor { share_a_factor_in_x }
import ../algebra/term { Term }
import ../formulas/formula { Formula }
import ./spots { settled }

// A part of the missed problem, and what the changes made of it.
data Pair { before: Formula, after: Formula }

// `after` is `before` with changes applied, and isn't yet settled. A clash that was already in the
// missed problem, as in x √x, may stay. If large numbers or a division by zero make it impossible
// to tell, that counts as one.
pub fn creates_clash(before: Formula, after: Formula) -> Bool {
  has_new_clash(pair_of(before, after)) catch TooLarge(_) | DividesByZero(_) { true }
}

// A gained coefficient is left off, so that the parts line up. It makes no two things more alike.
fn pair_of(before: Formula, after: Formula) -> Pair {
  if before is not :product(_) and after is :product([_, factor]) {
    return Pair { before, after: factor }
  }

  Pair { before, after }
}

fn Pair.parts(self) -> List<Pair> {
  (before, after) = (@before.parts(), @after.parts())
  List.filled_by(before.size, i => pair_of(before[i], after[i]))
}

// The factors on both sides of the bar.
fn Pair.factors(self) -> List<Pair> {
  if @before is :product(_) | :quotient(_, _) {
    @parts().flat_map(part => part.factors())
  } else {
    [self]
  }
}

fn has_new_clash(pair: Pair) -> Bool {
  if pair.before == pair.after { return false }
  match pair.before {
    :sum(_) => have_new_clash(pair.parts(), likeness_of_terms)
    :product(_) | :quotient(_, _) => have_new_clash(pair.factors(), likeness_of_factors)
    else => pair.parts().any(has_new_clash)
  }
}

fn have_new_clash(
  pairs: [Pair],
  likeness: fn(Formula, Formula) -> Int fails TooLarge | DividesByZero,
) -> Bool {
  changed = pairs.map(pair => settled(pair.after))
  for j, pair in pairs {
    for i in 0..j {
      now = likeness(changed[i], changed[j])
      if now > 0 and now > likeness(pairs[i].before, pair.before) { return true }
    }
  }

  pairs.any(has_new_clash)
}

fn likeness_of_terms(a: Formula, b: Formula) -> Int {
  if Term.in_full(a).is_like(Term.in_full(b)) { 1 } else { 0 }
}

// Being equal is worse than sharing a base, so x² x³ can become x² x⁴, but not x³ x³.
fn likeness_of_factors(a: Formula, b: Formula) -> Int {
  if a == b { return 3 }
  (first, second) = (base_of(a), base_of(b))
  if are_multiples(first, second) { 2 } else if share_a_factor_in_x(first, second) { 1 } else { 0 }
}

fn base_of(factor: Formula) -> read Formula {
  if factor is :power(base, _) | :call(:sqrt, base) { base_of(base) } else { factor }
}

// Whether they're the same but for a coefficient, as 2x + 4 and x + 2 are.
fn are_multiples(a: Formula, b: Formula) -> Bool {
  if a == b { return true }
  if a.is_constant() or a.terms().size != b.terms().size { return false }

  others = b.terms().map(Term.in_full)
  ratios = a.terms().map(Term.in_full).map(term => {
    like = others.first_where(other => term.is_like(other)) else return none
    term.over(like).coefficient
  })

  ratios.all(ratio => ratio is not none and ratio == ratios[0])
}
