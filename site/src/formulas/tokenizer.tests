import ./helpers { Scribe, formula_of, letter_of, variables }
import ./order { canonical }
import ./parse { parse }

expect variables.size == 2 * 25 + 24 + 2

test "blanks are read" {
  blanks: List<Formula> = [
    :blank(:anything), :blank(:anything), :blank(:constant), :blank(:named("top")),
  ]
  expect parse("_ + ? + # + ?top").formula == :sum(blanks)
}

test "a blank's name can have digits and Greek letters" {
  names: List<Text> = ["u1", "u2", "1", "θ"]
  expect parse("?u1 + ?u2 + ?1 + ?theta").formula
    == :sum(names.map(name => Formula.blank(:named(name))))
}

test "the variable's letter is kept apart from the formula" {
  for letter in "abcdfghijklmnopqrstuvwxyzαθω".chars {
    found = parse("xsin(x) + xcosx + xtan(x^2) + xlnx + xe^x + pix".replace("x", "{letter}"))
    expect found.letter == letter
    expect found.formula
      == parse("x*sin(x) + x*cos(x) + x*tan(x^2) + x*ln(x) + x*e^x + pi*x").formula
  }
}

test "two different letters are never taken for one, as variables or as the names of blanks" {
  for a in variables {
    for b in variables {
      is_same = letter_of(a) == letter_of(b)
      if is_same {
        expect parse("{a} + {b}").letter == letter_of(a)
      } else {
        expect parse("{a} + {b}") fails Mistake { .. }
      }

      expect (formula_of("?{a}") == formula_of("?{b}")) == is_same
    }
  }
}

test "a name can be in capitals, and leaves the variable beside it as it is" {
  words = Function.all.map(it => Text(it.name)) + ["log", "log_2", "exp", "pi", "e^"]
  for word in words {
    for spelling in [word, word.upper_ascii(), word[..1].upper_ascii() + word[1..]] {
      formula = formula_of("x {word} x cos x")
      for letter in ["x", "C", "c", "S", "s", "T", "THETA"] {
        found = parse("DY/D{letter} = D/D{letter} {letter}{spelling}{letter}cos{letter}")
        expect canonical(found.formula) == formula and found.letter == letter_of(letter)
      }
    }
  }
}

// Every way to write the logarithm of U to base B.
const logarithms: List<Str> = [
  "logB(U)", "logB[U]", `logB{U}`, "log_B(U)", "log_B (U)", "log_(B)(U)", "log_[B] (U)",
  `log_{B}(U)`, `Log_{ B }{U}`,
]

type Base = Int where 2 <= it <= 999_999_999

test "a logarithm to any base is a quotient, wherever it stands" (seed: Int, base: Base) {
  var scribe = Scribe(seed)
  argument = scribe.write(1, ["x", "2", "_"])
  setting = scribe.write(2, ["x", "L", "3L", "xL", "Lx"])
  expected = formula_of(setting.replace("L", "(ln({argument})/ln({base}))"))
  for spelling in logarithms {
    logarithm = spelling.replace("B", "{base}").replace("U", argument)
    expect formula_of(setting.replace("L", logarithm)) == expected
  }
}

test "a logarithm's base is refused unless it's a whole number from 2 up" (whole: u32, digit: u8) {
  refusal = Mistake { message: "The base of a logarithm must be a whole number from 2 up." }
  decimals = ".{digit % 9 + 1}"
  for spelling in logarithms {
    var bases: List<Text> = ["0", "1", "1.0", decimals, "{whole}{decimals}", "{whole}.0.0"]
    if spelling.has('_') {
      bases.extend(["-{whole}", "x", "θ", "e", "pi", "√2", "#", "?b", "_"])
    }

    if not spelling.contains("_B") and spelling.has('_') {
      bases.extend(["", "-x", "2x", "5/2", "2 + x", "1 0"])
    }

    for base in bases {
      expect parse(spelling.replace("B", base).replace("U", "x")) fails refusal
    }
  }
}
