import ../formulas/formula { product_of, sum_of }
import ../formulas/helpers { Scribe, formula_of }
import ../formulas/order { canonical }
import ../typesetting/plain_text { text_of }
import ./matching { find_match }

fn marks(formula: Formula, wanted: fn(Formula) -> Bool) -> List<Formula> {
  if wanted(formula) { return [canonical(unmarked(formula))] }
  formula.parts().flat_map(part => marks(part, wanted))
}

fn unmarked(formula: Formula) -> Formula {
  match formula.map_parts(unmarked) {
    :matched(inner) | :filled(_, inner) => inner
    :sum(terms) => sum_of(terms)
    :product(factors) => product_of(factors)
    other => other
  }
}

test "each match is marked, and so is what filled its blanks" {
  (pattern, formula, matches, fillers) = each(
    ("sin(_^2)", "x sin(x^2)", "sin(x^2)", "x"),
    ("xsin(x)", "3x sin(x) + 1", "xsin(x)", ""),
    ("x^2 + #", "ln(x^2 + 3x + 1)", "x^2+1", "1"),
    ("e^_", "e^x + e^(2x)", "e^x e^(2x)", "x 2x"),
    ("?a sin(?a)", "2x e^x sin(2x)", "2xsin(2x)", "2x 2x"),
    ("x e^x", "x e^x ln(3x e^x)", "xe^x xe^x", ""),
    ("x e^x", "x e^x x e^x", "xe^x xe^x", ""),
    ("x + 1", "x + 1 + x^2 + 1/(x + 1)", "x+1 x+1", ""),
    ("sin(_)", "sin(sin(x))", "sin(sin(x))", "sin(x)"),
    ("cos(_)", "sin(x)", "", ""),
  )
  marked = highlighted(formula_of(pattern), formula_of(formula))
  expect marks(marked, it => it is :matched(_)) == matches.words().list().map(formula_of)
  expect marks(marked, it => it is :filled(_, _)) == fillers.words().list().map(formula_of)
}

test "marks appear just when there's a match, and don't change the formula" (seed: Int) {
  var scribe = Scribe(seed)
  pattern = formula_of(scribe.write(1, ["x", "_", "#", "?a"]))
  formula = formula_of(scribe.write(2, ["x", "x", "2"]))
  marked = highlighted(pattern, formula)
  expect canonical(unmarked(marked)) == formula
  expect formula_of(text_of(marked)) == formula
  expect marks(marked, it => it is :matched(_)).first() == find_match(pattern, formula)?.piece
}
