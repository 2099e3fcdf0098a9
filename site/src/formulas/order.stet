// Puts every sum and product in one fixed order, so that `==` ignores the order it was written in.
import ./formula { Blank, Formula }

part proofs/order

pub fn canonical(formula: Formula) -> Formula {
  match formula {
    :sum(terms) => :sum(in_order(terms.map(canonical)))
    :product(factors) => :product(in_order(factors.map(canonical)))
    :quotient(top, bottom) => :quotient(canonical(top), canonical(bottom))
    :power(base, exponent) => :power(canonical(base), canonical(exponent))
    :call(function, argument) => :call(function, canonical(argument))
    else => formula
  }
}

// Whether `b` is `a` with the parts of some of its sums and products shuffled, at any depth.
// Every reordering is a chain of these.
pub spec fn is_reordering(a: Formula, b: Formula) -> Bool {
  match (a, b) {
    (:sum(xs), :sum(ys)) | (:product(xs), :product(ys)) => is_permutation(xs, ys)
      or (xs.size == ys.size and every i in 0..xs.size { is_reordering(xs[i], ys[i]) })
    (:quotient(p, q), :quotient(r, s)) | (:power(p, q), :power(r, s)) =>
      is_reordering(p, r) and is_reordering(q, s)
    (:call(f, x), :call(g, y)) => f == g and is_reordering(x, y)
    else => a == b
  }
}

pub proof fn canonical_ignores_order(a: Formula, b: Formula) {
  require is_reordering(a, b)
  claim canonical(a) == canonical(b)

  match (a, b) {
    (:sum(xs), :sum(ys)) | (:product(xs), :product(ys)) => {
      if is_permutation(xs, ys) {
        shuffles_sort_alike(xs.map(canonical), ys.map(canonical))
      } else {
        prove every i in 0..xs.size { canonical(xs[i]) == canonical(ys[i]) } by {
          canonical_ignores_order(xs[i], ys[i])
        }
      }
    }
    (:quotient(p, q), :quotient(r, s)) | (:power(p, q), :power(r, s)) => {
      canonical_ignores_order(p, r)
      canonical_ignores_order(q, s)
    }
    (:call(_, x), :call(_, y)) => canonical_ignores_order(x, y)
    else => {}
  }
}

pub proof fn canonical_is_settled(formula: Formula) {
  claim canonical(canonical(formula)) == canonical(formula)

  match formula {
    :sum(parts) | :product(parts) => {
      prove every part in parts { canonical(canonical(part)) == canonical(part) } by {
        canonical_is_settled(part)
      }

      spec sorted = in_order(parts.map(canonical))
      prove every part in sorted { canonical(part) == part }
      prove sorted.map(canonical) == sorted
      shuffles_sort_alike(sorted, parts.map(canonical))
    }
    :quotient(a, b) | :power(a, b) => {
      canonical_is_settled(a)
      canonical_is_settled(b)
    }
    :call(_, argument) => canonical_is_settled(argument)
    else => {}
  }
}

fn in_order(take formulas: List<Formula>) -> List<Formula> {
  formulas.sort_with(is_before)
  formulas
}

// Which order this is doesn't matter, as long as different formulas never tie.
fn is_before(a: Formula, b: Formula) -> Bool {
  if head(a) != head(b) { return head(a) < head(b) }
  match (a, b) {
    (:sum(xs), :sum(ys)) | (:product(xs), :product(ys)) => is_list_before(xs, ys)
    (:quotient(p, q), :quotient(r, s)) | (:power(p, q), :power(r, s)) => if p == r {
      is_before(q, s)
    } else {
      is_before(p, r)
    }
    (:call(_, x), :call(_, y))
      | (:derivative(x), :derivative(y))
      | (:matched(x), :matched(y))
      | (:filled(_, x), :filled(_, y)) => is_before(x, y)
    else => false
  }
}

fn is_list_before(xs: [Formula], ys: [Formula]) -> Bool {
  if xs.is_empty() or ys.is_empty() { return not ys.is_empty() }
  if xs[0] == ys[0] { is_list_before(xs[1..], ys[1..]) } else { is_before(xs[0], ys[0]) }
}

// Everything about a formula except its parts.
fn head(formula: Formula) -> (Int, Int, Str) {
  match formula {
    :minus => (0, 0, "")
    :number(value) => (1, value, "")
    :pi => (2, 0, "")
    :e => (3, 0, "")
    :variable => (4, 0, "")
    :power(_, _) => (5, 0, "")
    :call(function, _) => (6, Int(function), "")
    :product(_) => (7, 0, "")
    :quotient(_, _) => (8, 0, "")
    :sum(_) => (9, 0, "")
    :blank(blank) => blank_head(10, blank)
    :filled(blank, _) => blank_head(11, blank)
    :matched(_) => (12, 0, "")
    :derivative(_) => (13, 0, "")
  }
}

fn blank_head(rank: Int, blank: Blank) -> (Int, Int, Str) {
  match blank {
    :constant => (rank, 0, "")
    :named(name) => (rank, 1, name)
    :anything => (rank, 2, "")
  }
}
