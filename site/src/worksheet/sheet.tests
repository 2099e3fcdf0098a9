test "a sheet keeps its order, holds back what's untaught and skips what can't be read" {
  picks = ["x^3", "sin(x^2)", "x)", "sin(_)", "e^x"].map(text => Pick { text, letter: 'x' })
  sheet = sheet_of(picks, [:chain])
  expect sheet.exercises.map(exercise => exercise.pick.text) == ["x^3", "e^x"]
  expect sheet.held == 1
}
