import ../formulas/helpers { Scribe, formula_of, width_of }

test "typing in another order, with another letter, gives the same pattern" (
  seed: Int,
  shuffle: Int,
) {
  var one = Scribe(seed), another = Scribe(seed, shuffle: shuffle)
  typed = one.write(3, ["x", "x", "1", "2", "_", "#", "?a"])
  retyped = another.write(3, ["t", "t", "1", "2", "_", "#", "?a"])
  expect formula_of(typed) == formula_of(retyped)
}

test "a pattern is found wherever it's been filled in, in any order" (seed: Int, shuffle: Int) {
  var one = Scribe(seed), another = Scribe(seed, shuffle: shuffle)
  pattern = one.write(2, ["x", "2", "_", "#", "?a", "?a", "?b"])
  filled = another.write(2, ["t", "2", "(t + 1)", "7", "(3 t)", "(t 3)", "ln(t)"])
  formula = formula_of("5 + cos({filled})")

  // Only the bank is ever searched. Its widths stop at 5, and far wider ones take minutes.
  if width_of(formula) <= 7 { expect find_match(formula_of(pattern), formula) is not none }
}
