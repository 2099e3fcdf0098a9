import ./helpers { Scribe, formula_of, texts_of }
import ./order { canonical }

const x = Formula.variable
const square = Formula.power(x, :number(2))

test "powers bind tightest, then products, then sums" {
  expect parse("sin(x^2)").formula == :call(:sin, square)
  expect parse("1 - 3x^2").formula == :sum([:number(1), :product([:minus, :number(3), square])])
  expect parse("e^-x^2").formula == :power(:e, :product([:minus, square]))
  expect parse("2x/3 + 1").formula
    == :sum([:quotient(:product([:number(2), x]), :number(3)), :number(1)])
}

test "blanks are read" {
  blanks: List<Formula> = [
    :blank(:anything), :blank(:anything), :blank(:constant), :blank(:named("top")),
  ]
  expect parse("_ + ? + # + ?top").formula == :sum(blanks)
}

test "a blank's name can have digits and Greek letters" {
  names: List<Text> = ["u1", "u2", "1", "θ"]
  expect parse("?u1 + ?u2 + ?1 + ?theta").formula
    == :sum(names.map(name => Formula.blank(:named(name))))
}

test "the variable's letter is kept apart from the formula" {
  for letter in "abcdfghijklmnopqrstuvwxyzαθω".chars {
    found = parse("xsin(x) + xcosx + xtan(x^2) + xlnx + xe^x + pix".replace("x", "{letter}"))
    expect found.letter == letter
    expect found.formula
      == parse("x*sin(x) + x*cos(x) + x*tan(x^2) + x*ln(x) + x*e^x + pi*x").formula
  }
}

test "other spellings mean the same" {
  (typed, plain) = each(
    ("sin x^2", "sin(x^2)"),
    ("sin 2x cos x", "sin(2*x) * cos(x)"),
    ("sin 2 pi x", "sin(2*pi*x)"),
    ("sin -0.5x", "sin(-x/2)"),
    ("sin x e^x", "e^x * sin(x)"),
    ("sin^2 x", "(sin(x))^2"),
    ("sin^2x", "(sin(x))^2"),
    ("tan^-1x", "arctan(x)"),
    ("x^2e^x", "(x^2) * (e^x)"),
    ("x^2(x + 1)", "(x^2) * (x + 1)"),
    ("e^2 x", "(e^2) * x"),
    ("e²x", "(e^2) * x"),
    ("x 2", "2x"),
    ("x*2", "2x"),
    ("x2^x", "x * (2^x)"),
    ("sin2x", "sin(2x)"),
    ("sqrt[x^2 + 1]", "(x^2 + 1)^(1/2)"),
    ("log10 x", "ln(10x)"),
    ("sin x/2", "sin(x)/2"),
    ("√2 x", "sqrt(2x)"),
    ("sinh(_)", "sin(h) * _"),
    ("sin(x)^2", "(sin(x))^2"),
    ("Sin²(3θ)", "(sin(3*theta))^2"),
    ("tan^-1(x)", "arctan(x)"),
    ("exp(2x)", "e^(2*x)"),
    ("exp(x)^2", "(e^x)^2"),
    ("exp 2x", "e^(2x)"),
    ("exp(.5)", "e^(1/2)"),
    ("√x · log x", "x^(1/2) * ln(x)"),
    ("log 2x", "ln(2x)"),
    ("log2x", "ln(2x)"),
    ("log2 (x)", "ln(2x)"),
    ("log_2x", "ln(x)/ln(2)"),
    ("log_2.0 3x", "ln(3x)/ln(2)"),
    ("log_2^3 x", "(ln(x)/ln(2))^3"),
    ("log_ 2", "2 ln(_)"),
    ("log _2", "2 ln(_)"),
    ("sin(log_)+log_²-log_-x", "sin(ln(_)) + ln(_^2) - ln(_) - x"),
    ("log2(x) x", "x log2(x)"),
    ("x**12 − 0.75", "x¹² - 3/4"),
    ("1/x * sin(x)", "sin(x) * 1/x"),
    ("f(t) = t^2", "x^2"),
    ("d/dx [x^2 + 1]", "x^2 + 1"),
  )
  expect formula_of(typed) == formula_of(plain)
}

const coefficients: List<Str> = ["2", "-3", "0.5", "pi", "2pi", "#"]

test "an argument with a coefficient needs no brackets, however the rest of it is spelled" {
  inside = each("x", "_", "2x - 1", "sin 2(x + 1)")
  function = each("sin", "cos^2", "tan^-1", "arcsin", "trig", "ln", "log", "log_2", "exp")
  for coefficient in coefficients {
    for rest in [
      "x", "x^2", "?a", "e^(U)", "exp(U)", "√x", "sqrt(U)", "(U + x)", " [U + x]^2",
      "(U + x)^(1/2)",
    ] {
      argument = coefficient + rest.replace("U", inside)
      for after in ["", " + 1", " cos x", " (x + 1)", "/x"] {
        expect formula_of("{function} {argument}{after}")
          == formula_of("{function}({argument}){after}")
      }
    }
  }
}

test "a function of a number can still be a coefficient itself" {
  (typed, plain) = each(
    ("ln 2 sin x", "ln(2) sin(x)"),
    ("ln 2 log_3 x", "ln(2) log_3(x)"),
    ("ln 2 * (x + 1)", "ln(2) (x + 1)"),
    ("√2(x + 1)", "sqrt(2) (x + 1)"),
    ("√2√x", "sqrt(2) sqrt(x)"),
    ("√2 sin x", "sqrt(2) sin(x)"),
  )
  expect formula_of(typed) == formula_of(plain)
}

test "a half-typed formula has blanks for what's missing" {
  (typed, whole) = each(
    ("", "_"),
    ("sin", "sin(_)"),
    ("sin(x^", "sin(x^_)"),
    ("ln() +", "ln(_) + _"),
    ("/x", "_/x"),
    ("d/dx", "_"),
    ("d/dθ ", "_"),
    ("log_", "ln(_)"),
    ("log_(", "ln(_) _"),
    ("log_(10", "ln(_)/ln(10)"),
  )
  expect formula_of(typed) == formula_of(whole)
}

test "mistakes are explained" {
  (typed, message) = each(
    ("x)", "There’s a “)” with no “(” before it."),
    (
      "x + y",
      "I found two variables, x and y. Check the names of your functions, or write ?a for a blank.",
    ),
    ("x!", "I can’t read “!”."),
    ("1.2.3", "“1.2.3” isn’t a number."),
    ("1234567890", "A number can have up to 9 digits."),
    (".1234567891", "A number can have up to 9 digits."),
    ("x/0", "That divides by zero."),
    ("x/-0", "That divides by zero."),
    ("sin(1/(0/x))", "That divides by zero."),
    ("sec^-1 x", "I only know the inverses of sin, cos and tan."),
    ("log_2^-1 x", "I only know the inverses of sin, cos and tan."),
    ("log_1234567890 x", "A number can have up to 9 digits."),
  )
  expect parse(typed) fails Mistake { message }
}

// Every way to write the logarithm of U to base B.
const logarithms: List<Str> = [
  "logB(U)", "logB[U]", `logB{U}`, "log_B(U)", "log_B (U)", "log_(B)(U)", "log_[B] (U)",
  `log_{B}(U)`, `Log_{ B }{U}`,
]

type Base = Int where 2 <= it <= 999_999_999

test "a logarithm to any base is a quotient, wherever it stands" (seed: Int, base: Base) {
  var scribe = Scribe(seed)
  argument = scribe.write(1, ["x", "2", "_"])
  setting = scribe.write(2, ["x", "L", "3L", "xL", "Lx"])
  expected = formula_of(setting.replace("L", "(ln({argument})/ln({base}))"))
  for spelling in logarithms {
    logarithm = spelling.replace("B", "{base}").replace("U", argument)
    expect formula_of(setting.replace("L", logarithm)) == expected
  }
}

test "any other base is refused" (whole: u32, digit: u8) {
  refusal = Mistake { message: "The base of a logarithm must be a whole number from 2 up." }
  decimals = ".{digit % 9 + 1}"
  for spelling in logarithms {
    var bases: List<Text> = ["0", "1", "1.0", decimals, "{whole}{decimals}", "{whole}.0.0"]
    if spelling.has('_') {
      bases.extend(["-{whole}", "x", "θ", "e", "pi", "√2", "#", "?b", "_"])
    }

    if not spelling.contains("_B") and spelling.has('_') {
      bases.extend(["", "-x", "2x", "5/2", "2 + x", "1 0"])
    }

    for base in bases {
      expect parse(spelling.replace("B", base).replace("U", "x")) fails refusal
    }
  }
}

// No formula or name has a "!", so one can only get through by being thrown away.
test "no part of the text goes unread" (seed: Int) {
  var scribe = Scribe(seed)
  form = each("F", "y = F", "f'(x) = F", "dy/dx = F", "d/dx F", "y = d/dx F", "F = F")
  text = form.replace("F", scribe.write(1, ["x", "2", "?a", "log_(2)(x)"]))
  for at in 0..=text.size {
    expect parse("{text[..at]}!{text[at..]}", max_characters: text.size + 1) fails Mistake { .. }
  }
}

const equation = Mistake {
  message: "I can’t differentiate an equation. Type one formula, such as y = sin(x^2).",
}

test "every name may come before an equals sign, and nothing else may" {
  var names = Set<Text>()
  for a in ["d", "y"] {
    for b in ["d", "y"] {
      names.add("d{a}/d{b}")
      for primes in texts_of(["'"], 5) {
        names.add("{a}{primes}")
        names.add("{a}{primes}({b})")
      }
    }
  }

  for left in texts_of(["d", "y", "'", "(", ")", "/", "2"], 6) {
    if names.has(left) {
      expect parse("{left} = 2").formula == :number(2)
      expect parse("{left} = y = x^2") fails equation
    } else {
      expect parse("{left} = x^2") fails equation
    }
  }
}

test "a name can have any letters, primes and spaces" {
  form =
    each("A", " A ' ", "A′(t)", "A’’", "A\u{2033}", `A"`, "A ( t )", "A[t]", "dA/dt", "dA / dt")
  letter = each("V", "e", "π", "θ", "theta", "Theta", "Φ", "ϕ", "ℓ")
  expect parse("{form.replace("A", letter)}=t^2") == Lettered { formula: square, letter: 't' }
}

test "an equation is called one, whatever else is wrong with it" {
  expect parse(
    each("y == x", "y <= x", "y != x", "x² = 4", "-y = x", "_ = x", "pi = x", "log_1 x = 2")
  ) fails equation
}

// Every way to type the variable. The reader is asked, so a letter that's added later is covered.
const variables: List<Text> = (
  List.filled_by(0x500, code => "{Char.of(u32(code)) else panic("no such character")}")
    + ["theta", "Theta"]
).filter(text => (parse(text).formula == :variable) catch _ { false })

expect variables.size == 2 * 25 + 24 + 2

fn letter_of(variable: Str) -> Char {
  if variable.char_list() is [letter] { letter } else { 'θ' }
}

test "two different letters are never taken for one, as variables or as the names of blanks" {
  for a in variables {
    for b in variables {
      is_same = letter_of(a) == letter_of(b)
      if is_same {
        expect parse("{a} + {b}").letter == letter_of(a)
      } else {
        expect parse("{a} + {b}") fails Mistake { .. }
      }

      expect (formula_of("?{a}") == formula_of("?{b}")) == is_same
    }
  }
}

test "a name can be in capitals, and leaves the variable beside it as it is" {
  words = Function.all.map(it => Text(it.name)) + ["log", "log_2", "exp", "pi", "e^"]
  for word in words {
    for spelling in [word, word.upper_ascii(), word[..1].upper_ascii() + word[1..]] {
      formula = formula_of("x {word} x cos x")
      for letter in ["x", "C", "c", "S", "s", "T", "THETA"] {
        found = parse("DY/D{letter} = D/D{letter} {letter}{spelling}{letter}cos{letter}")
        expect canonical(found.formula) == formula and found.letter == letter_of(letter)
      }
    }
  }
}

fn expect_any_letter_to_give(formula: Formula, text: Str) {
  for variable in variables {
    typed = text.replace("x", variable)
    found = parse(typed, max_characters: typed.size)
    expect canonical(found.formula) == formula and found.letter == letter_of(variable)
  }
}

test "no order, letter or introduction changes a formula" (seed: Int, shuffle: Int) {
  var plain = Scribe(seed), shuffled = Scribe(seed, shuffle: shuffle)
  leaves = ["x", "2x", "log2(x)", "log_(10)(x)"]

  // A leaf can be an exponent, where 2x is refused unless it has a space.
  formula = formula_of(plain.write(1, leaves).replace("^2x", "^2 x"))
  text = shuffled.write(1, leaves).replace("^2x", "^2 x")
  for introduction in ["", "d/dx", " d/dx ", "y = ", "f'(x) = ", "dy/dx = ", "x = d/dx "] {
    expect_any_letter_to_give(formula, "{introduction}{text}")
  }
}

// Every way to name A as the variable.
const namings: List<Str> = [
  "d/dA ", "D/DA", "y = d/dA ", "f(A) = ", "g''[ A ] =", "dy/dA = ", "DV / DA=",
]

fn expect_one_variable(text: Str, named: Str, other: Str) {
  (a, b) = (letter_of(named), letter_of(other))
  if a == b {
    expect parse(text).letter == a
  } else {
    expect parse(text) fails Mistake {
      message: "You named {a} as the variable, but I also found {b}.",
    }
  }
}

test "a formula is read in the letter that's named, or is refused for having another" {
  naming = each(0..namings.size)
  for a in variables {
    introduction = namings[naming].replace("A", a)
    for formula in ["", "5", "e^pi", "sin(_)", "?a #"] {
      expect parse("{introduction}{formula}")
        == Lettered { formula: parse(formula).formula, letter: letter_of(a) }
    }

    for b in variables {
      // Side by side, these two pairs are names and not letters.
      gap = if "{a}{b}".lower_ascii() is "ln" | "pi" { " " } else { "" }
      expect_one_variable("{introduction}{gap}{b}^2", a, b)
      if not introduction.has('=') or introduction.contains("d/d") { continue }
      for formula in ["5", "{a}^2", "{b}^2"] {
        expect_one_variable("{introduction}d/d{b} {formula}", a, b)
      }
    }
  }
}

test "a letter that can't be the variable can't be named as it" {
  for naming in namings {
    for letter in ["e", "E", "π", "Φ", "ϕ", "ℓ", "é"] {
      for formula in ["", "5", "{letter}^2", "({letter})", "-{letter}", "sin(_)", "d^2", "x"] {
        expect parse("{naming.replace("A", letter)}{formula}") fails Mistake { .. }
      }
    }
  }

  expect parse("d/dpi pi^2") fails Mistake {
    message: "“π” can’t be the variable. Name another letter.",
  }
}

test "a letter that's only the function's name names no variable" {
  for a in variables + ["e", "π", "Φ"] {
    for form in ["A = ", "A' = ", "A(t) = ", "dA/dt = ", "A = d/dt "] {
      introduction = form.replace("A", a)
      expect parse("{introduction}t^2") == Lettered { formula: square, letter: 't' }
      expect parse("{introduction}5").letter == (if form.has('t') { 't' } else { 'x' })
    }
  }
}

test "d/d is dropped when a variable follows it, and can otherwise begin a formula in d" {
  (typed, plain) = each(
    ("d/dxx", "x"),
    ("d/dxsinx", "sin(x)"),
    ("x/x", "x/x"),
    ("x/xe^x", "x e^x/x"),
    ("x/xsin(x)", "x sin(x)/x"),
    ("x/xpi + 1", "pi x/x + 1"),
    ("x/xe²", "x e^2/x"),
    ("x/xπ * x", "pi x x/x"),
    ("x/xe/2", "x e/(2x)"),
  )
  expect_any_letter_to_give(formula_of(plain), typed)
}

test "a formula has a longest length" {
  expect parse("(".repeat(59) + "2x" + ")".repeat(59)).formula == :product([:number(2), x])
  expect parse("x".repeat(121)) fails Mistake { .. }
}

test "no text makes the reader panic" (picks: List<u8>, other: Text) {
  keys = [
    "x", "2", ".", "(", ")", "+", "-", "*", "/", "^", "sin", "exp", "?", "_", "²", "=", "θ", "d/d",
    " ", "log", "log_", "'",
  ]
  _ = parse(picks.map(pick => keys[pick % keys.size]).join("")) catch _ {}
  _ = parse(other) catch _ {}
}
