part of order

// A list has only one sorted order, because `is_before` is a total order.
proof fn shuffles_sort_alike(a: List<Formula>, b: List<Formula>) {
  require is_permutation(a, b)
  claim in_order(a) == in_order(b)

  prove every x: Formula {
    every y: Formula {
      (is_before(x, y) or is_before(y, x)) == (x != y) and not (is_before(x, y) and is_before(y, x))
    }
  } by {
    one_is_first(x, y)
  }

  prove every x: Formula {
    every y: Formula {
      every z: Formula {
        if is_before(x, y) and is_before(y, z) { is_before(x, z) }
      }
    }
  } by {
    is_transitive(x, y, z)
  }

  // Those two facts are what this lemma of the standard library needs.
  permutation_sorted(in_order(a), in_order(b), is_before)
}

proof fn one_is_first(a: Formula, b: Formula) {
  claim (is_before(a, b) or is_before(b, a)) == (a != b)
  claim not (is_before(a, b) and is_before(b, a))

  match (a, b) {
    (:sum(xs), :sum(ys)) | (:product(xs), :product(ys)) => one_list_is_first(xs, ys)
    (:quotient(p, q), :quotient(r, s)) | (:power(p, q), :power(r, s)) => {
      one_is_first(p, r)
      one_is_first(q, s)
    }
    (:call(_, x), :call(_, y))
      | (:derivative(x), :derivative(y))
      | (:matched(x), :matched(y))
      | (:filled(_, x), :filled(_, y)) => one_is_first(x, y)
    else => {}
  }
}

proof fn one_list_is_first(a: [Formula], b: [Formula]) {
  claim (is_list_before(a, b) or is_list_before(b, a)) == (a != b)
  claim not (is_list_before(a, b) and is_list_before(b, a))

  if a.size > 0 and b.size > 0 {
    one_is_first(a[0], b[0])
    one_list_is_first(a[1..], b[1..])
  }
}

proof fn is_transitive(a: Formula, b: Formula, c: Formula) {
  claim if is_before(a, b) and is_before(b, c) { is_before(a, c) }

  match (a, b, c) {
    (:sum(xs), :sum(ys), :sum(zs)) | (:product(xs), :product(ys), :product(zs)) =>
      is_transitive_on_lists(xs, ys, zs)
    (:quotient(p, q), :quotient(r, s), :quotient(t, u))
        | (:power(p, q), :power(r, s), :power(t, u)) => {
      one_is_first(p, r)
      is_transitive(p, r, t)
      is_transitive(q, s, u)
    }
    (:call(_, x), :call(_, y), :call(_, z))
      | (:derivative(x), :derivative(y), :derivative(z))
      | (:matched(x), :matched(y), :matched(z))
      | (:filled(_, x), :filled(_, y), :filled(_, z)) => is_transitive(x, y, z)
    else => {}
  }
}

proof fn is_transitive_on_lists(a: [Formula], b: [Formula], c: [Formula]) {
  claim if is_list_before(a, b) and is_list_before(b, c) { is_list_before(a, c) }

  if a.size > 0 and b.size > 0 and c.size > 0 {
    one_is_first(a[0], b[0])
    is_transitive(a[0], b[0], c[0])
    is_transitive_on_lists(a[1..], b[1..], c[1..])
  }
}
