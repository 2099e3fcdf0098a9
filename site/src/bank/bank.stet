// The bank of problems. Its seeds are fixed, so everyone gets the same one.
import random
import ../algebra/modular_factor { share_a_factor_in_x }
import ../algebra/tidy { tidy_or_keep }
import ../calculus/problem { Problem }
import ../calculus/rules { Method }
import ../calculus/values { surely_varies }
import ../formulas/formula { Formula }
import ../formulas/order { canonical }
import ../formulas/parse { parse }
import ./recipes { staples, slots }

const draws_of_staples = 8

pub fn generate() -> List<Problem> {
  candidates().filter(is_worth_asking).map(formula => Problem(formula))
}

// Every formula that the recipes give, once each.
fn candidates() -> List<Formula> {
  var texts = recipes.recipes.flat_map(fillings).map(text => with_numbers(text, 0))
  for draw in 0..draws_of_staples { texts.append(staples.map(text => with_numbers(text, draw))) }
  Set.of(texts.map(formula_from)).keys()
}

// Each problem keeps its place, so the places that a search has found in the bank still hold.
pub fn worked_by(bank: [Problem], method: Method) -> List<Problem> {
  claim result.size == bank.size
  claim every place, problem in result {
    problem.method == method
      and problem.formula == bank[place].formula
      and problem.depth == bank[place].depth
  }

  bank.map(problem => problem.worked_by(method))
}

fn formula_from(text: Str) -> Formula {
  canonical(parse(text).formula catch mistake { panic("{text}: {mistake.message}") })
}

fn fillings(recipe: Str) -> List<Text> {
  (slot, choices) = slots.first_where(((name, _)) => recipe.contains(name)) else return [recipe]
  choices.flat_map(choice => fillings(recipe.replace(slot, choice)))
}

// The text seeds its own numbers, so that adding a recipe doesn't change any other's problems.
fn with_numbers(text: Str, draw: Int) -> Text {
  var seed = 0
  for byte in text.bytes { seed = seed *% 31 +% Int(byte) }
  var rng = random.stream(seed, draw)
  coefficients = rng.sample([2, 3, 4, 5, 6, 7], 3)
  text
    .replace("A", " {coefficients[0]} ")
    .replace("B", " {coefficients[1]} ")
    .replace("C", " {coefficients[2]} ")
    .replace("N", " {rng.between(2, 5)} ")
}

// A student would simplify x²/x, ln(eˣ) or sin(x) csc(x) first, and then wouldn't practice the
// rules it's listed for.
fn is_worth_asking(formula: Formula) -> Bool {
  variable_count(tidy_or_keep(formula)) >= variable_count(formula)
    and not collapses(formula)
    and surely_varies(formula)
}

fn variable_count(formula: Formula) -> Int {
  if formula == :variable { 1 } else { formula.parts().sum(variable_count) }
}

fn collapses(formula: Formula) -> Bool {
  match formula {
    :call(:ln | :sqrt, :power(:e, _)) | :power(:e, :call(:ln, _)) => true
    :call(:sqrt, :power(_, _) | :call(:sqrt, _)) => true
    :power(:power(_, _) | :call(:sqrt, _) | :product(_), _) => true
    :quotient(:number(top), :number(bottom)) => top.gcd(bottom) > 1
    :quotient(top, bottom)
      if (share_a_factor_in_x(top, bottom) catch _ { panic("a recipe's numbers are small") }) =>
        true
    else => formula.parts().any(collapses)
  }
}
