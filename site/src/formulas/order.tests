import ./arrange { arranged }
import ./helpers { Scribe }
import ./parse { parse }

const x = Formula.variable
const two = Formula.number(2)

test "sums and products are put in order at every depth" {
  one_way = Formula.call(:sin, :sum([:product([two, x]), :pi]))
  another = Formula.call(:sin, :sum([:pi, :product([x, two])]))
  expect canonical(one_way) == canonical(another)
}

test "powers and quotients keep their order" {
  expect canonical(:power(x, two)) == :power(x, two)
  expect canonical(:quotient(x, two)) == :quotient(x, two)
}

test "neither the canonical nor the printed order loses or changes anything" (seed: Int) {
  var scribe = Scribe(seed)
  text = scribe.write(3, ["x", "x", "2", "3"])
  typed = parse(text, max_characters: text.size).formula
  for ordered in [canonical(typed), arranged(typed)] { expect is_shuffle(typed, ordered) }
}

// This pairs off the parts by trying each, and sorts nothing.
fn is_shuffle(a: Formula, b: Formula) -> Bool {
  if a.map_parts(_ => x) != b.map_parts(_ => x) { return false }

  var unpaired = b.parts()
  for part in a.parts() {
    at = unpaired.find_where(other => is_shuffle(part, other)) else return false
    if at > 0 and a is not :sum(_) | :product(_) { return false }
    unpaired.remove(at)
  }

  true
}
