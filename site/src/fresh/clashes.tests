import ../formulas/parse { parse }

// Neither is put in order, so their parts line up as they're typed.
fn clashes(before: Str, after: Str) -> Bool {
  creates_clash(parse(before).formula, parse(after).formula)
}

test clashes {
  "3x^4 - 2x^2", "5x^3 - 2x^3"                 => true
  "3x^4 - 2x^2", "5x^3 - 2x^2"                 => false
  "ln(sin(x) + cos(x))", "ln(cos(x) + cos(x))" => true
  "x^2 + x", "x^2 + x^2"                       => true
  "e^(2x) + e^x", "e^(2x) + e^(2x)"            => true
  "e^(2x) + e^x", "e^(2x) + e^(3x)"            => false
  "sec(x) tan(x)", "sec(x) sec(x)"             => true
  "sin(x)^2 cos(x)", "sin(x)^3 sin(x)"         => true
  "-sin(x)/cos(x)", "-cos(x)/cos(x)"           => true
  "(3x + 1)/(x + 2)", "(2x + 4)/(x + 2)"       => true
  "(3x + 1)/(x + 2)", "(2x + 5)/(x + 2)"       => false
  "(x + 1) sqrt(2 + x)", "(x + 3) sqrt(3 + x)" => true
  "(x + 1)/(2x + 1)", "(2x + 1)/(2x + 1)"      => true
  "(x^2 + 1)/(x + 1)", "(x^3 + 1)/(x + 1)"     => true
  "(x^2 - 1)/(x + 1)", "(x^4 - 1)/(x + 1)"     => false
  "2^x 3^x", "3^x 3^x"                         => true
  "2^x 3^x", "4^x 3^x"                         => false
}

test "a clash that the missed problem had may stay, but not grow or move" {
  expect not clashes("x^2 x^3", "x^2 x^4") and clashes("x^2 x^3", "x^3 x^3")
  expect not clashes("2x + 3x + x^2", "4x + 3x + x^3")
  expect clashes("x + x + x^3", "x^3 + x + x^3")
}
