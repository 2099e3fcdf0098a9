import ../bank/bank { generate }
import ../formulas/helpers { Scribe, formula_of }
import ../typesetting/plain_text { text_of }
import ./fitting { fit }
import ./matching { find_match }

test "a formula is loosened a little at a time" {
  (typed, looser) = each(
    ("sin(x^2)", "sin(x^#), trig(x^#), sin(_), trig(_)"),
    ("x e^(-3x)", "x e^(#x), x e^_, _ * _"),
    ("(3x^2 - 5)^7", "(#x^# + #)^#, _^#"),
    ("_/_", ""),
  )
  expect loosenings(formula_of(typed)).map(pattern => text_of(pattern)).join(", ") == looser
}

test "each looser pattern still fits the formula that it came from" (seed: Int) {
  var scribe = Scribe(seed)
  formula = formula_of("{scribe.write(1, ["x", "2"])} / sin({scribe.write(1, ["x", "2", "e"])})")
  for pattern in loosenings(formula) { expect fit(pattern, formula) is not none }
}

fn expressions_in(formula: Formula) -> List<Formula> {
  if formula == :minus { [] } else { [formula] + formula.parts().flat_map(expressions_in) }
}

// The search's claims would allow any looser pattern, even one that lost what was found without it.
test "loosening loses no problem of the bank that contains what was typed" {
  for problem in generate() {
    for typed in expressions_in(problem.formula) {
      lost = loosenings(typed).filter(looser => find_match(looser, problem.formula) is none)
      expect lost.map(looser => (text_of(looser), text_of(problem.formula))) == []
    }
  }
}
