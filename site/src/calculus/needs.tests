// Reads the rules that a whole problem needs off its formula, as a tutor would, without working it
// out. It shares no code with rules.stet or textbook.stet.
import ../formulas/formula { Formula }
import ../formulas/helpers { formula_of }
import ../typesetting/plain_text { text_of }
import ./problem { Problem }
import ./rules { Rule }

// The text is only there to say which problem failed.
pub fn expect_just_the_needed_rules(problem: Problem) {
  (text, rules) = (text_of(problem.formula), needed(problem.formula))
  expect (text, problem.rules) == (text, Rule.all.filter(rule => rules.has(rule)))
  expect problem.rules.has(:chain) == (problem.depth > 1 or problem.rules.has(:logarithmic))
}

fn needed(formula: Formula) -> List<Rule> {
  if not has_x(formula) { return [:constant] }
  match formula {
    :variable => [:power]
    :sum(terms) => [Rule.sum]
      + terms.flat_map(term => needed_for_product(term.factors().filter(it => it != :minus)))
    :product(factors) => needed_for_product(factors)
    :quotient(top, bottom) => needed_for_quotient(top, bottom)
    :power(:e, exponent) => [Rule.exponential] + needed_inside(exponent)
    :power(base, exponent) if not has_x(base) => [Rule.other_base] + needed_inside(exponent)
    :power(base, exponent) if not has_x(exponent) => [Rule.power] + needed_inside(base)
    :power(base, exponent) =>
      [Rule.logarithmic, :chain] + needed(formula_of("({text_of(exponent)}) ln({text_of(base)})"))
    :call(:sqrt, inside) => [Rule.power] + needed_inside(inside)
    :call(:sin | :cos, inside) => [Rule.sine] + needed_inside(inside)
    :call(:tan | :sec | :csc | :cot, inside) => [Rule.tangent] + needed_inside(inside)
    :call(:arcsin | :arccos | :arctan, inside) => [Rule.inverse_trig] + needed_inside(inside)
    :call(:ln, inside) => [Rule.logarithm] + needed_inside(inside)
    else => panic("that isn't a problem")
  }
}

fn needed_for_product(factors: [Formula]) -> List<Rule> {
  varying = factors.filter(has_x)
  if varying.is_empty() { return [:constant] }

  var rules = varying.flat_map(needed)
  if varying.size > 1 { rules.push(:product) }
  if varying.size < factors.size { rules.push(:multiple) }
  rules
}

fn needed_for_quotient(top: Formula, bottom: Formula) -> List<Rule> {
  if not has_x(bottom) { return [Rule.multiple] + needed(top) }

  // Only a power of x needs nothing but the power rule, and a constant over one is another.
  below = bottom.factors().filter(has_x)
  if not has_x(top) and needed_for_product(below) == [Rule.power] {
    has_coefficient = top != :number(1) or below != bottom.factors()
    return if has_coefficient { [:multiple, :power] } else { [:power] }
  }

  [Rule.quotient] + needed(top) + needed(bottom)
}

fn needed_inside(inside: Formula) -> List<Rule> {
  if inside == :variable { [] } else { [Rule.chain] + needed(inside) }
}

fn has_x(formula: Formula) -> Bool { formula == :variable or formula.parts().any(has_x) }
