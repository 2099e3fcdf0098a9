import ./formula { Formula }
import ./helpers { Scribe, formula_of, letter_of, texts_of, variables }
import ./order { canonical }
import ./parse { Lettered, parse }

const square = Formula.power(:variable, :number(2))

// No formula or name has a "!", so one can only get through by being thrown away.
test "no part of the text goes unread" (seed: Int) {
  var scribe = Scribe(seed)
  form = each("F", "y = F", "f'(x) = F", "dy/dx = F", "d/dx F", "y = d/dx F", "F = F")
  text = form.replace("F", scribe.write(1, ["x", "2", "?a", "log_(2)(x)"]))
  for at in 0..=text.size {
    expect parse("{text[..at]}!{text[at..]}", max_characters: text.size + 1) fails Mistake { .. }
  }
}

const equation_refusal = Mistake {
  message: "I can’t differentiate an equation. Type one formula, such as y = sin(x^2).",
}

test "every name may come before an equals sign, and nothing else may" {
  var names = Set<Text>()
  for a in ["d", "y"] {
    for b in ["d", "y"] {
      names.add("d{a}/d{b}")
      for marks in texts_of(["'"], 5) {
        names.add("{a}{marks}")
        names.add("{a}{marks}({b})")
      }
    }
  }

  for left in texts_of(["d", "y", "'", "(", ")", "/", "2"], 6) {
    if names.has(left) {
      expect parse("{left} = 2").formula == :number(2)
      expect parse("{left} = y = x^2") fails equation_refusal
    } else {
      expect parse("{left} = x^2") fails equation_refusal
    }
  }
}

test "a name can have any letters, primes and spaces" {
  form =
    each("A", " A ' ", "A′(t)", "A’’", "A\u{2033}", `A"`, "A ( t )", "A[t]", "dA/dt", "dA / dt")
  letter = each("V", "e", "π", "θ", "theta", "Theta", "Φ", "ϕ", "ℓ")
  expect parse("{form.replace("A", letter)}=t^2") == Lettered { formula: square, letter: 't' }
}

test "an equation is called one, whatever else is wrong with it" {
  expect parse(
    each("y == x", "y <= x", "y != x", "x² = 4", "-y = x", "_ = x", "pi = x", "log_1 x = 2")
  ) fails equation_refusal
}

fn expect_any_letter_to_give(formula: Formula, text: Str) {
  for variable in variables {
    typed = text.replace("x", variable)
    found = parse(typed, max_characters: typed.size)
    expect canonical(found.formula) == formula and found.letter == letter_of(variable)
  }
}

test "no order, letter or preamble changes a formula" (seed: Int, shuffle: Int) {
  var plain = Scribe(seed), shuffled = Scribe(seed, shuffle: shuffle)
  leaves = ["x", "2x", "log2(x)", "log_(10)(x)"]

  // A leaf can be an exponent, where 2x is refused unless it has a space.
  formula = formula_of(plain.write(1, leaves).replace("^2x", "^2 x"))
  text = shuffled.write(1, leaves).replace("^2x", "^2 x")
  for preamble in ["", "d/dx", " d/dx ", "y = ", "f'(x) = ", "dy/dx = ", "x = d/dx "] {
    expect_any_letter_to_give(formula, "{preamble}{text}")
  }
}

// Every way to name A as the variable.
const namings: List<Str> = [
  "d/dA ", "D/DA", "y = d/dA ", "f(A) = ", "g''[ A ] =", "dy/dA = ", "DV / DA=",
]

fn expect_one_variable(text: Str, named: Str, other: Str) {
  (a, b) = (letter_of(named), letter_of(other))
  if a == b {
    expect parse(text).letter == a
  } else {
    expect parse(text) fails Mistake {
      message: "You named {a} as the variable, but I also found {b}.",
    }
  }
}

test "a formula is read in the letter that's named, or is refused for having another" {
  naming = each(0..namings.size)
  for a in variables {
    preamble = namings[naming].replace("A", a)
    for formula in ["", "5", "e^pi", "sin(_)", "?a #"] {
      expect parse("{preamble}{formula}")
        == Lettered { formula: parse(formula).formula, letter: letter_of(a) }
    }

    for b in variables {
      // Side by side, these two pairs are names and not letters.
      gap = if "{a}{b}".lower_ascii() is "ln" | "pi" { " " } else { "" }
      expect_one_variable("{preamble}{gap}{b}^2", a, b)
      if not preamble.has('=') or preamble.contains("d/d") { continue }
      for formula in ["5", "{a}^2", "{b}^2"] {
        expect_one_variable("{preamble}d/d{b} {formula}", a, b)
      }
    }
  }
}

test "a letter that can't be the variable can't be named as it" {
  for naming in namings {
    for letter in ["e", "E", "π", "Φ", "ϕ", "ℓ", "é"] {
      for formula in ["", "5", "{letter}^2", "({letter})", "-{letter}", "sin(_)", "d^2", "x"] {
        expect parse("{naming.replace("A", letter)}{formula}") fails Mistake { .. }
      }
    }
  }

  expect parse("d/dpi pi^2") fails Mistake {
    message: "“π” can’t be the variable. Name another letter.",
  }
}

test "a letter that's only the function's name names no variable" {
  for a in variables + ["e", "π", "Φ"] {
    for form in ["A = ", "A' = ", "A(t) = ", "dA/dt = ", "A = d/dt "] {
      preamble = form.replace("A", a)
      expect parse("{preamble}t^2") == Lettered { formula: square, letter: 't' }
      expect parse("{preamble}5").letter == (if form.has('t') { 't' } else { 'x' })
    }
  }
}

test "d/d is dropped when a variable follows it, and can otherwise begin a formula in d" {
  (typed, plain) = each(
    ("d/dxx", "x"),
    ("d/dxsinx", "sin(x)"),
    ("x/x", "x/x"),
    ("x/xe^x", "x e^x/x"),
    ("x/xsin(x)", "x sin(x)/x"),
    ("x/xpi + 1", "pi x/x + 1"),
    ("x/xe²", "x e^2/x"),
    ("x/xπ * x", "pi x x/x"),
    ("x/xe/2", "x e/(2x)"),
  )
  expect_any_letter_to_give(formula_of(plain), typed)
}
