// A polynomial in x and y, from each term's coefficient and its two exponents.
fn polynomial_of(terms: [(Int, Int, Int)]) -> Polynomial {
  var result = Polynomial()
  for (coefficient, x, y) in terms { add_term(edit result, [x, y], Integer.from_int(coefficient)) }
  result
}

fn times(a: Polynomial, b: Polynomial) -> Polynomial {
  var result = Polynomial()
  for p, m in a {
    for q, n in b { add_term(edit result, [p[0] + q[0], p[1] + q[1]], m.mul(n)) }
  }

  result
}

type Coefficient = Int where -999 <= it <= 999
type Exponent = Int where 0 <= it <= 3
type Terms = List<(Coefficient, Exponent, Exponent)> where it.size <= 4

fn drawn(terms: Terms) -> Polynomial {
  polynomial_of(terms.map(((c, x, y)) => (Int(c), Int(x), Int(y))))
}

test "a factor that was put into both is found, and the parts multiply back" (
  shared: Terms,
  p: Terms,
  q: Terms,
) {
  (a, b) = (times(drawn(shared), drawn(p)), times(drawn(shared), drawn(q)))
  if b.is_empty() { return }

  Factored { factor, first, second } = factored(a, b)
  expect times(factor, first) == a and times(factor, second) == b
  expect divided(factor, drawn(shared)) is some(rest) and times(rest, drawn(shared)) == factor
}

test "polynomials with nothing in common have the factor 1, even if the first value tried is a root" {
  root = each(1, 513, 1025)
  (a, b) = (polynomial_of([(1, 0, 1), (-root, 0, 0)]), polynomial_of([(1, 0, 1), (1, 0, 0)]))
  expect factored(a, b).factor == polynomial_of([(1, 0, 0)])
  expect factored(b, a).factor == polynomial_of([(1, 0, 0)])
}

test "high powers of several unknowns are given up on" {
  a = polynomial_of([(1, 100, 0), (1, 0, 100), (1, 0, 0)])
  expect factored(a, a) fails TooLarge {}
}
