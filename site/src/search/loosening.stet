// Makes looser patterns from a formula, by turning some of its parts into blanks.
import ../formulas/formula { Formula, product_of }
import ../formulas/order { canonical }

const anything = Formula.blank(:anything)
const any_number = Formula.blank(:constant)

// The patterns are canonical and all different, and the closest comes first.
pub fn loosenings(pattern: Formula) -> List<Formula> {
  numbers = with_any_numbers(pattern)
  insides = with_any_insides(numbers)
  ladder = [numbers, with_any_trig(numbers), insides, with_any_trig(insides), outline(numbers)]
  Set.of(ladder.map(canonical)).keys().filter(looser => looser != pattern)
}

pub fn with_any_numbers(formula: Formula) -> Formula {
  if formula is :e | :minus { return formula }
  if formula.is_constant() { return any_number }

  // One blank takes a whole coefficient, sign and all.
  loosened = formula.map_parts(with_any_numbers)
  if not loosened.factors().has(any_number) { return loosened }
  product_of([any_number] + loosened.factors().filter(factor => not factor.is_constant()))
}

pub fn with_any_trig(formula: Formula) -> Formula {
  match formula.map_parts(with_any_trig) {
    :call(function, argument) if function.is_trig() => :call(:trig, argument)
    other => other
  }
}

fn with_any_insides(formula: Formula) -> Formula {
  match formula {
    :power(:variable, _) => formula
    :call(_, _) | :power(_, _) => outline(formula)
    else => formula.map_parts(with_any_insides)
  }
}

// Keeps only the outermost operation and its constants.
fn outline(formula: Formula) -> Formula {
  formula.map_parts(part => if part.is_constant() { part } else { anything })
}
