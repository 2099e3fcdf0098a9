import ../bank/bank { generate }
import ../formulas/helpers { Scribe, formula_of }
import ../typesetting/plain_text { text_of }
import ./fitting { fit }
import ./matching { find_match }

test "a formula is widened a little at a time" {
  (typed, wider) = each(
    ("sin(x^2)", "sin(x^#), trig(x^#), sin(_), trig(_)"),
    ("x e^(-3x)", "x e^(#x), x e^_, _ * _"),
    ("(3x^2 - 5)^7", "(#x^# + #)^#, _^#"),
    ("_/_", ""),
  )
  expect widenings(formula_of(typed)).map(pattern => text_of(pattern)).join(", ") == wider
}

test "each wider pattern still fits the formula that it came from" (seed: Int) {
  var scribe = Scribe(seed)
  formula = formula_of("{scribe.write(1, ["x", "2"])} / sin({scribe.write(1, ["x", "2", "e"])})")
  for pattern in widenings(formula) { expect fit(pattern, formula) is not none }
}

fn expressions_in(formula: Formula) -> List<Formula> {
  if formula == :minus { [] } else { [formula] + formula.parts().flat_map(expressions_in) }
}

// The search's claims would allow any looser pattern, even one that lost what was found without it.
test "widening loses no problem of the bank that contains what was typed" {
  for problem in generate() {
    for typed in expressions_in(problem.formula) {
      lost = widenings(typed).filter(wider => find_match(wider, problem.formula) is none)
      expect lost.map(wider => (text_of(wider), text_of(problem.formula))) == []
    }
  }
}
