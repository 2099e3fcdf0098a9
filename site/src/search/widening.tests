import ../formulas/helpers { Scribe, formula_of }
import ../typesetting/plain_text { text_of }
import ./fitting { fit }

test "a formula is widened a little at a time" {
  (typed, wider) = each(
    ("sin(x^2)", "sin(x^#), trig(x^#), sin(_), trig(_)"),
    ("x e^(-3x)", "x e^(#x), x e^_, _ * _"),
    ("(3x^2 - 5)^7", "(#x^# + #)^#, _^#"),
    ("_/_", ""),
  )
  expect widenings(formula_of(typed)).map(pattern => text_of(pattern)).join(", ") == wider
}

test "each wider pattern still fits the formula that it came from" (seed: Int) {
  var scribe = Scribe(seed)
  formula = formula_of("{scribe.write(1, ["x", "2"])} / sin({scribe.write(1, ["x", "2", "e"])})")
  for pattern in widenings(formula) { expect fit(pattern, formula) is not none }
}
