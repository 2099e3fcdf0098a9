import ../bank/bank { generate }
import ../formulas/helpers { Scribe, formula_of, texts_of, typed_problems }

test "a sheet keeps its order, holds back what's untaught and lists what can't be read" {
  picks = ["x^3", "sin(x^2)", "x)", "sin(_)", "e^x"].map(text => Pick { text, letter: 'x' })
  sheet = sheet_of(picks, [:chain])
  expect sheet.exercises.map(exercise => exercise.pick.text) == ["x^3", "e^x"]
  expect sheet.held == 1
  expect sheet.unreadable.map(pick => pick.text) == ["x)", "sin(_)"]
}

test "a decimal of nine places stays on the sheet, though its fraction has ten digits" {
  formula = formula_of(".123456789x")
  expect text_of(formula) == "(123456789x)/1000000000"
  sheet = sheet_of([Pick { text: text_of(formula), letter: 'x' }], [])
  expect sheet.exercises.map(exercise => exercise.problem.formula) == [formula]
  expect sheet.exercises[0].answer().formula == formula_of(".123456789")
}

fn expect_all_to_reach_the_sheet(problems: [Problem]) {
  expect problems.filter(it => Pick.of(it, 'θ') is none).map(it => text_of(it.formula)) == []
  saved = json.encode(problems.filter_map(it => Pick.of(it, 'θ')))
  sheet = sheet_of(json.decode<List<Pick>>(saved), [])
  expect sheet.exercises.map(exercise => exercise.problem) == problems
  expect sheet.exercises.all(exercise => exercise.question().letter == 'θ')
}

test "every problem in the bank can be added, saved and read back" {
  expect_all_to_reach_the_sheet(generate())
}

test "a typed problem can be saved and read back, whatever its numbers" (seed: Int) {
  var scribe = Scribe(seed)
  leaves = [
    "x", "x", "0", "1", "e", "pi", ".5", ".123456789", ".000000001", "999999999", "exp(.5)",
    "log_999999999(x)",
  ]
  texts = List.filled_by(10, _ => scribe.write(2, leaves))
  expect_all_to_reach_the_sheet(typed_problems(texts).map(formula => Problem(formula)))
}

// The texts are all bracketed, so that no refusal of a slip can keep a problem out of this test.
test "any two pieces that are multiplied, divided or raised can be saved and read back" {
  pieces: List<Str> = [
    "x", "e", "pi", "0", "1", "3", ".5", "-2", "x^2", "e^2", "e^x", "2^x", "2^3", "x^-2", "x + 1",
    "(x + 1)^2", "sqrt(3)", "sqrt(x)", "sin(2)", "sin(x)^2", "ln(x)^2",
  ]
  form = each("(A)*(B)", "(A)*(B)*x", "(A)^((B)*x)", "sqrt((A)*(B))", "(A)^(B)*x", "x/(A + x)*(B)")
  texts = pieces.flat_map(a => pieces.map(b => form.replace("A", a).replace("B", b)))
  expect_all_to_reach_the_sheet(texts.map(text => Problem(formula_of(text))))
}

test "saved text that looks like a slip still opens as the same problem" {
  (saved, meant) = each(
    ("e^2 x", "x*(e^2)"),
    ("e^(2x)", "e^(2*x)"),
    ("x^2 * 3 * 2^x", "3*(x^2)*(2^x)"),
    ("2 * 3x", "2*3*x"),
    ("2sqrt(3) sqrt(x)", "2*sqrt(3)*sqrt(x)"),
    ("x^2 (x + 1) sin^2(3x)", "(x^2)*(x + 1)*(sin(3*x)^2)"),
  )
  sheet = sheet_of([Pick { text: saved, letter: 't' }], [])
  expect sheet.exercises.map(it => it.question())
    == [Lettered { formula: formula_of(meant), letter: 't' }]
}

test "the longest formulas read back, however much they grow when they're written out" {
  units = texts_of(["√", "x", "²", "+", "-", "/", "^", ".1", "log2(", "sin^-1"], 2)[1..]
  texts = units.map(unit => unit.repeat((max_typed_characters - 1) / unit.char_count()) + "x")
  formulas = typed_problems(texts)
  expect formulas.map(formula => text_of(formula).char_count()).max() == 715
  for formula in formulas {
    expect Pick { text: text_of(formula), letter: 'x' }.formula().map(canonical) == formula
  }
}
