// When a textbook would use each rule. This goes only by the look of a formula, and is kept apart
// from the code that differentiates, which is proved to agree with it.
import ../formulas/formula { Formula, is_fixed, is_in_any }
import ./rules { Method, Rule }

// Whether the first step in differentiating the formula uses the rule.
pub spec fn calls_for(formula: Formula, rule: Rule, method: Method) -> Bool {
  if not varies(formula) { return rule == :constant }
  match rule {
    :constant => false
    :multiple => (formula is :product(factors) and any factor in factors { not varies(factor) })
      or (formula is :quotient(_, bottom) and not varies(bottom))
    :sum => formula is :sum(_)
    :power => formula is :variable | :call(:sqrt, _)
      or (formula is :power(_, exponent) and not varies(exponent))
    :sine => formula is :call(:sin | :cos, _)
    :tangent => formula is :call(:tan | :sec | :csc | :cot, _)
    :exponential => formula is :power(:e, _)
    :other_base => formula is :power(base, _) and not varies(base) and base != :e
    :logarithm => formula is :call(:ln, _)
    :inverse_trig => formula is :call(:arcsin | :arccos | :arctan, _)
    :product => formula is :product(factors) and every factor in factors { varies(factor) }
    :quotient => formula is :quotient(top, bottom)
      and varies(bottom)
      and (varies(top) or (method == :quotient_rule and not is_scaled_power(bottom)))
    :chain => match formula {
      :call(_, inside) => inside != :variable
      :power(:variable, other) | :power(other, :variable) => varies(other)
      :power(_, _) => true
      else => false
    }
    :logarithmic => formula is :power(base, exponent) and varies(base) and varies(exponent)
  }
}

pub spec fn varies(formula: Formula) -> Bool { not is_fixed(formula) }

// These are x, √x and x to a constant power.
pub spec fn is_plain_power(formula: Formula) -> Bool {
  formula is :variable | :call(:sqrt, :variable)
    or (formula is :power(:variable, exponent) and not varies(exponent))
}

// These are the plain powers, with or without constant factors.
spec fn is_scaled_power(formula: Formula) -> Bool {
  formula.factors().filter(varies) is [only] and is_plain_power(only)
}

// Whether the next step from a line of a worked answer uses the rule.
pub spec fn line_calls_for(line: Formula, rule: Rule, method: Method) -> Bool {
  if line is :derivative(inner) { return calls_for(inner, rule, method) }
  any part in line.parts() { line_calls_for(part, rule, method) }
}

// Wherever one of these is in a problem, it has to be differentiated in a step of its own. A plain
// power needn't be, since the x² in 3/x² is rewritten first.
pub spec fn needs_own_step(inner: Formula) -> Bool {
  inner.is_solid() and varies(inner) and not is_plain_power(inner)
}

// Whether `inner` is in a part of the line that has yet to be differentiated.
pub spec fn is_pending(line: Formula, inner: Formula) -> Bool {
  if line is :derivative(formula) { return formula.holds(inner) }
  any part in line.parts() { is_pending(part, inner) }
}

// Whether a step leaves all of these, from among the formulas, for later lines.
pub spec fn leaves_pending(line: Formula, formulas: [Formula]) -> Bool {
  every inner: Formula {
    if needs_own_step(inner) and is_in_any(formulas, inner) { is_left(line, inner) }
  }
}

// A root or a power that was below a bar is left with another exponent.
pub spec fn is_left(line: Formula, inner: Formula) -> Bool {
  is_pending(line, inner)
    or any other: Formula { is_pending(line, other) and stands_in_for(other, inner) }
}

pub spec fn stands_in_for(other: Formula, inner: Formula) -> Bool {
  needs_own_step(other) and every rule: Rule {
    every method: Method {
      calls_for(other, rule, method) == calls_for(inner, rule, method)
    }
  }
}

// The method only matters where the quotient rule would be used.
pub proof fn methods_agree(line: Formula, rule: Rule) {
  require not line_calls_for(line, :quotient, :quotient_rule)
  claim line_calls_for(line, rule, :negative_power) == line_calls_for(line, rule, :quotient_rule)

  if line is :derivative(_) { return }
  prove every part in line.parts() {
    line_calls_for(part, rule, :negative_power) == line_calls_for(part, rule, :quotient_rule)
  } by {
    methods_agree(part, rule)
  }
}
