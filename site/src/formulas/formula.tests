const x = Formula.variable
const two = Formula.number(2)

test "sums and products are flat" {
  expect sum_of([sum_of([x, two]), :pi]) == :sum([x, two, :pi])
  expect product_of([x, product_of([two, :pi])]) == :product([x, two, :pi])
  expect sum_of([]) == :number(0) and product_of([]) == :number(1)
}

test "a product has one sign, at the front" {
  expect product_of([x, negative_of(two)]) == :product([:minus, x, two])
  expect negative_of(negative_of(x)) == x
  expect negative_of(:number(1)) == :product([:minus, :number(1)])
  expect quotient_of(x, negative_of(two)) == :product([:minus, :quotient(x, two)])
}

test "a product has one fraction bar" {
  expect product_of([quotient_of(:number(1), x), :pi]) == :quotient(:pi, x)
  expect quotient_of(quotient_of(:pi, two), x) == :quotient(:pi, :product([two, x]))
  expect quotient_of(:pi, quotient_of(two, x)) == :quotient(:product([:pi, x]), two)
}

// The claims rely on these helpers as the code does, so no proof would notice a slip in one.
test "a formula's parts are those that map_parts visits" (formula: Formula) {
  var visited = List<Formula>()
  same = formula.map_parts(part => {
    visited.push(part)
    part
  })

  expect same == formula and visited == formula.parts()
}

test "trig stands for just the six functions" {
  names = Function.all.filter(function => function.is_trig()).map(function => function.name)
  expect names.sorted().join(" ") == "cos cot csc sec sin tan trig"
}

test "a blank is noticed at any depth, and trig counts as one" {
  inner: Formula =
    each(:blank(:anything), :blank(:constant), :blank(:named("a")), :call(:trig, x), x)
  expect Formula.sum([two, :power(:e, :call(:sin, inner))]).has_blank() == (inner != x)
}
