import ../formulas/helpers { formula_of }

test "each kind of piece is written as LaTeX" {
  (typed, letter, written) = each(
    ("(1 - x)/sqrt(x^12)", 'x', `\frac{1 - x}{\sqrt{x^{12}}}`),
    ("-sin^2(pi x)", 'θ', `-\sin^{2}\left(\pi  \theta \right)`),
    ("3 * 2^x + 1", 'ω', `3 \cdot 2^{\omega } + 1`),
  )
  expect latex(lay_out(arranged(formula_of(typed)), letter)) == written
}
