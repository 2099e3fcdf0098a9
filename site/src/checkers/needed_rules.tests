// Reads the rules that a whole problem needs off its formula, as a tutor would, without working it
// out. It shares no code with rules.stet or textbook.stet.
import ../calculus/problem { Problem }
import ../calculus/rules { Method, Rule }
import ../formulas/formula { Formula }
import ../formulas/helpers { formula_of }
import ../typesetting/plain_text { text_of }

// The text is only there to say which problem failed.
pub fn expect_just_the_needed_rules(problem: Problem) {
  (text, rules) = (text_of(problem.formula), needed(problem.formula, problem.method))
  expect (text, problem.rules) == (text, Rule.all.filter(rule => rules.has(rule)))

  // A fraction such as 5/(x + 1) keeps its depth of 1, though its negative power has an inside.
  is_rewritten = rules != needed(problem.formula, :quotient_rule)
  expect problem.rules.has(:chain)
    == (problem.depth > 1 or problem.rules.has(:logarithmic) or is_rewritten)
}

fn needed(formula: Formula, method: Method) -> List<Rule> {
  if not has_x(formula) { return [:constant] }
  match formula {
    :variable => [:power]
    :sum(terms) => [Rule.sum] + terms.flat_map(
      term => needed_for_product(term.factors().filter(it => it != :minus), method)
    )
    :product(factors) => needed_for_product(factors, method)
    :quotient(top, bottom) => needed_for_quotient(top, bottom, method)
    :power(:e, exponent) => [Rule.exponential] + needed_inside(exponent, method)
    :power(base, exponent) if not has_x(base) => [Rule.other_base] + needed_inside(exponent, method)
    :power(base, exponent) if not has_x(exponent) => [Rule.power] + needed_inside(base, method)
    :power(base, exponent) => [Rule.logarithmic, :chain]
      + needed(formula_of("({text_of(exponent)}) ln({text_of(base)})"), method)
    :call(:sqrt, inside) => [Rule.power] + needed_inside(inside, method)
    :call(:sin | :cos, inside) => [Rule.sine] + needed_inside(inside, method)
    :call(:tan | :sec | :csc | :cot, inside) => [Rule.tangent] + needed_inside(inside, method)
    :call(:arcsin | :arccos | :arctan, inside) =>
      [Rule.inverse_trig] + needed_inside(inside, method)
    :call(:ln, inside) => [Rule.logarithm] + needed_inside(inside, method)
    else => panic("that isn't a problem")
  }
}

fn needed_for_product(factors: [Formula], method: Method) -> List<Rule> {
  varying = factors.filter(has_x)
  if varying.is_empty() { return [:constant] }

  var rules = varying.flat_map(factor => needed(factor, method))
  if varying.size > 1 { rules.push(:product) }
  if varying.size < factors.size { rules.push(:multiple) }
  rules
}

fn needed_for_quotient(top: Formula, bottom: Formula, method: Method) -> List<Rule> {
  if not has_x(bottom) { return [Rule.multiple] + needed(top, method) }

  below = bottom.factors().filter(has_x)
  has_coefficient = top != :number(1) or below != bottom.factors()
  in_front: List<Rule> = if has_coefficient { [:multiple] } else { [] }

  // Only a power of x needs nothing but the power rule, and a constant over one is another.
  if not has_x(top) and needed_for_product(below, method) == [Rule.power] {
    return in_front + [Rule.power]
  }

  // Whichever negative power it becomes, the rules for a root or a power below are among these.
  if not has_x(top) and method == :negative_power {
    return in_front + [Rule.power, :chain] + needed_for_product(below, method)
  }

  [Rule.quotient] + needed(top, method) + needed(bottom, method)
}

fn needed_inside(inside: Formula, method: Method) -> List<Rule> {
  if inside == :variable { [] } else { [Rule.chain] + needed(inside, method) }
}

fn has_x(formula: Formula) -> Bool { formula == :variable or formula.parts().any(has_x) }
