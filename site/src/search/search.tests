import ../formulas/helpers { formula_of }
import ../formulas/parse { parse }
import ../typesetting/plain_text { text_of }

fn found_in(texts: [Str], typed: Str) -> List<Text> {
  bank = texts.map(text => Problem(formula_of(text)))
  search(bank, formula_of(typed)).matches.map(place => text_of(bank[place].formula))
}

test "the closest matches come first, and the problem that was typed is left out" {
  bank = ["e^sin(x^2)", "sin(x^3)", "sin(x^2)", "sin(x^2) + 3x", "x sin(x^2)", "sin(x)^2"]
  expect found_in(bank, "sin(t^2)") == ["x sin(x^2)", "3x + sin(x^2)", "e^(sin(x^2))"]
}

test "a whole match comes before a smaller formula that only contains one" {
  expect found_in(["x sin(2x)", "sin(x^2 + 2x)"], "sin(_)") == ["sin(x^2 + 2x)", "x sin(2x)"]
}

test "lookalikes are spread out" {
  expect found_in(["sin(2x)", "sin(3x)", "sin(x^2 + 1)"], "sin(_)")
    == ["sin(2x)", "sin(x^2 + 1)", "sin(3x)"]
}

test "an example with too few matches is loosened, but a pattern with blanks isn't" {
  bank = ["sin(x^2)", "cos(x^3)", "tan(x^2)", "sin(2x)"]
  expect found_in(bank, "sin(x^9)") == ["sin(x^2)", "cos(x^3)", "tan(x^2)"]
  expect found_in(bank, "sin(_^9)") == []
  expect found_in([], "sin(x)") == []
}

test "a loosened search starts with the problems most like what was typed" {
  bank = ["x^2", "sin^2(x)", "(x^2 + 1)^3"]
  expect found_in(bank, "(3x^2 + 5)^7") == ["(x^2 + 1)^3", "x^2", "sin^2(x)"]
}

test "whatever can be typed can be searched for, loosened and worked out" (picks: List<u8>) {
  keys = [
    "x", "x", "0", "1", "2", "999999999", "e", "pi", "(", ")", "+", "-", "*", "/", "^", "sin", "ln",
    "√", "#",
  ]
  typed = parse(
    picks.first_items(16).map(pick => keys[pick % keys.size]).join(" ")
  ).formula catch _ {
    return
  }

  found = search([Problem(formula_of("sin(1 - 2x)/x"))], typed)
  expect loosenings(found.pattern).all(looser => formula_of(text_of(looser)) == looser)
  if not typed.has_blank() { expect not text_of(Problem(typed).answer()).is_empty() }
}
