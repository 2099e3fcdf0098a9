// The bank of problems. Its seed is fixed, so everyone gets the same one.
import random
import ../calculus/problem { Problem }
import ../calculus/tidy { tidy }
import ../formulas/formula { Formula }
import ../formulas/order { canonical }
import ../formulas/parse { parse }
import ./recipes { early_recipes, slots }

const draws_of_early_recipes = 8

pub fn generate() -> List<Problem> {
  var rng = random.new(1), formulas = Set<Formula>()
  for recipe in early_recipes.repeat(draws_of_early_recipes) + recipes.recipes {
    for text in fillings(recipe) {
      found = parse(with_numbers(text, edit rng)) catch mistake {
        panic("{recipe}: {mistake.message}")
      }

      formulas.add(canonical(found.formula))
    }
  }

  formulas.keys().filter(is_worth_asking).map(formula => Problem(formula))
}

fn fillings(recipe: Str) -> List<Text> {
  (slot, choices) = slots.first_where(((name, _)) => recipe.contains(name)) else return [recipe]
  choices.flat_map(choice => fillings(recipe.replace(slot, choice)))
}

fn with_numbers(text: Str, edit rng: random.Rng) -> Text {
  coefficients = rng.sample([2, 3, 4, 5, 6, 7], 3)
  text
    .replace("A", " {coefficients[0]} ")
    .replace("B", " {coefficients[1]} ")
    .replace("C", " {coefficients[2]} ")
    .replace("N", " {rng.between(2, 5)} ")
}

// A student would simplify x²/x or ln(eˣ) first, and then wouldn't practice the rules it's listed
// for.
fn is_worth_asking(formula: Formula) -> Bool {
  variable_count(tidy(formula)) >= variable_count(formula) and not collapses(formula)
}

fn variable_count(formula: Formula) -> Int {
  if formula == :variable { 1 } else { formula.parts().sum(variable_count) }
}

fn collapses(formula: Formula) -> Bool {
  match formula {
    :call(:ln | :sqrt, :power(:e, _)) | :power(:e, :call(:ln, _)) => true
    :call(:sqrt, :power(_, _) | :call(:sqrt, _)) => true
    :power(:power(_, _) | :call(:sqrt, _) | :product(_), _) => true
    :quotient(:number(top), :number(bottom)) => top.gcd(bottom) > 1
    else => formula.parts().any(collapses)
  }
}
