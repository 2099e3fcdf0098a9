import ../formulas/helpers { formula_of }

fn share(a: Str, b: Str) -> Bool { share_a_factor_in_x(formula_of(a), formula_of(b)) }

test share {
  "x^3 + 1", "x + 1"         => true
  "x^2 + 1", "x + 1"         => false
  "x - 2", "4 - x^2"         => true
  "x^6 + 1", "x^2 + 1"       => true
  "x^2/4 - 1/9", "3x + 2"    => true
  "x^2 + x", "x"             => true
  "x^2 + 1", "2"             => false
  "x^2 - 1", "sin(x) - 1"    => false
  "x - 4", "sqrt(x) - 2"     => false
  "x^999999999 + 2", "x + 1" => false
}

type Small = Int where 1 <= it <= 20

test "a quadratic shares a factor with a line just if they have a root in common" (
  p: Small,
  q: Small,
  r: Small,
) {
  expect share("x^2 + {p + q}x + {p * q}", "x + {r}") == (r == p or r == q)
}
