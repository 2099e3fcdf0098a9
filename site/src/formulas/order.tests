const x = Formula.variable
const two = Formula.number(2)

test "sums and products are put in order at every depth" {
  one_way = Formula.call(:sin, :sum([:product([two, x]), :pi]))
  another = Formula.call(:sin, :sum([:pi, :product([x, two])]))
  expect canonical(one_way) == canonical(another)
}

test "powers and quotients keep their order" {
  expect canonical(:power(x, two)) == :power(x, two)
  expect canonical(:quotient(x, two)) == :quotient(x, two)
}
