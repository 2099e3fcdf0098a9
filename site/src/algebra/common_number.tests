import ../formulas/helpers { formula_of }

test "a fraction shows a common number if one is written on both sides of its bar" {
  expect not ["2/3", "4x/9", "(2x + 3)/4", "x^3/3", "ln(4x)/ln(2)"].any(
    it => shows_a_common_number(formula_of(it))
  )
  expect ["x^(4/6)", "-4x/6", "6/(3x)", "(2x - 4)/6", "3(2x + 4)/(4x + 2)"].all(
    it => shows_a_common_number(formula_of(it))
  )
}

test "a number in a term that's a fraction is canceled, though it doesn't show" {
  expect without_a_number(formula_of("3/x + 3"), :number(3)) is not none
  expect not shows_a_common_number(formula_of("(3/x + 3)/3"))
}
