import ../formulas/helpers { formula_of }

fn texts(made: [Proposal]) -> List<Text> { made.map(it => text_of(it.formula)) }

test "a formula with few variants gets them all" {
  powers = List.filled_by(8, i => "x^{i + 2}")
  expect texts(swapped(formula_of("sin(x^2)"))).sorted()
    == powers.map(it => "cos({it})") + powers.map(it => "sin({it})")
  expect texts(gained(formula_of("ln(x)"))).sorted()
    == List.filled_by(8, i => "ln({i + 2}x)") + powers.map(it => "ln({it})")
}

test "of billions of variants few are drawn, and the first keep their signs in order" {
  made = swapped(formula_of("9x^7 - 8x^5 + 7x^3 - 6x^2 + 5x - 4"))
  expect 100 < made.size <= max_draws
  for text in texts(made[..12]) {
    expect text.bytes.filter(c => c is '+' | '-').utf8_lossy() == "-+-+-"
  }
}

test "numbers that only changed places haven't changed" {
  before = numerals_in(formula_of("(x + 2)(x + 3)(x + 4)^(2/3)"))
  expect count_gone(before, numerals_in(formula_of("(x + 3)(x + 4)(x + 5)^(2/3)"))) == 1
  expect count_gone(before, numerals_in(formula_of("(x + 2)(x + 3)(x + 4)^(5/7)"))) == 1
}

test "multiples take turns, and a formula with a coefficient gains no other" {
  made = multiplied(["sin(x)", "3x", "x + 1"].map(formula_of))
  expect made.size == 16 and texts(made[..3]) == ["2 sin(x)", "2(x + 1)", "3 sin(x)"]
}
