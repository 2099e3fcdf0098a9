import ../formulas/helpers { formula_of }
import ../typesetting/plain_text { text_of }

test "a sheet keeps its order, holds back what's untaught and lists what can't be read" {
  picks = ["x^3", "sin(x^2)", "x)", "sin(_)", "e^x"].map(text => Pick { text, letter: 'x' })
  sheet = sheet_of(picks, [:chain])
  expect sheet.exercises.map(exercise => exercise.pick.text) == ["x^3", "e^x"]
  expect sheet.held == 1
  expect sheet.unreadable.map(pick => pick.text) == ["x)", "sin(_)"]
}

test "a decimal of nine places stays on the sheet, though its fraction has ten digits" {
  formula = formula_of(".123456789x")
  expect text_of(formula) == "(123456789x)/1000000000"
  sheet = sheet_of([Pick { text: text_of(formula), letter: 'x' }], [])
  expect sheet.exercises.map(exercise => exercise.problem.formula) == [formula]
  expect sheet.exercises[0].answer().formula == formula_of(".123456789")
}
