// The rules of differentiation. Each rewrite is made in one place together with the names of the
// rules that it uses, so what a problem needs is read off its worked answer and never guessed.
import ../algebra/tidy { tidy_or_keep }
import ../formulas/formula {
  Formula, Function, negative_of, plain_product, product_of, quotient_of, sum_of,
}
import ./textbook { calls_for, leaves_pending, needs_own_step, stands_in_for }

pub table Rule | title: Str {
  constant     | "Constant rule"
  multiple     | "Constant multiple"
  sum          | "Sum and difference"
  power        | "Power rule"
  sine         | "Sine and cosine"
  tangent      | "Tan, sec, csc, cot"
  exponential  | "Powers of e"
  other_base   | "Other exponentials"
  logarithm    | "Natural log"
  inverse_trig | "Inverse trig"
  product      | "Product rule"
  quotient     | "Quotient rule"
  chain        | "Chain rule"
  logarithmic  | "Log differentiation"
}

// The others come under Functions and Combining.
pub fn Rule.is_first(self) -> Bool { self is :constant | :multiple | :sum | :power }

pub fn titles(rules: [Rule]) -> Text { rules.map(rule => rule.title).join(" · ") }

// How a constant over a formula is worked. One over a power of x is a negative power either way.
pub type Method = quotient_rule | negative_power

pub fn method_for(untaught: [Rule]) -> Method {
  if untaught.has(:quotient) { :negative_power } else { :quotient_rule }
}

// `result` may hold derivatives of smaller parts, which later rewrites work out.
pub data Rewrite { result: Formula, rules: List<Rule> }

const one = Formula.number(1)

// Takes one step toward the derivative of a formula that has no blanks.
pub fn differentiate_once(formula: Formula, method: Method) -> Rewrite {
  claim every rule: Rule { result.rules.has(rule) == calls_for(formula, rule, method) }
  claim leaves_pending(result.result, formula.parts())

  if formula.is_constant() { return by(:constant, :number(0)) }
  match formula {
    :variable => by(:power, one)
    :sum(terms) => by(:sum, :sum(terms.map(signed_derivative)))
    :product(factors) => of_product(factors)
    :quotient(top, bottom) => of_quotient(top, bottom, method)
    :power(base, exponent) => of_power(base, exponent)
    :call(function, argument) => chained(of_function(function, argument), argument)
    else => panic("a blank or a mark has no derivative")
  }
}

fn by(rule: Rule, result: Formula) -> Rewrite { Rewrite { result, rules: [rule] } }

// A difference is covered by the rule for sums, so its sign isn't treated as a multiple.
fn signed_derivative(term: Formula) -> Formula {
  claim leaves_pending(result, [term])

  if term.factors().has(:minus) {
    :product([:minus, :derivative(negative_of(term))])
  } else {
    :derivative(term)
  }
}

fn of_product(factors: [Formula]) -> Rewrite {
  claim leaves_pending(result.result, factors)

  constants = factors.filter(factor => factor.is_constant())
  if not constants.is_empty() {
    rest = product_of(factors.filter(factor => not factor.is_constant()))
    return by(:multiple, :product(constants + [Formula.derivative(rest)]))
  }

  by(
    :product,
    :sum(
      List.filled_by(
        factors.size,
        i => Formula.product(factors[..i] + [Formula.derivative(factors[i])] + factors[i + 1..]),
      )
    ),
  )
}

fn of_quotient(top: Formula, bottom: Formula, method: Method) -> Rewrite {
  claim leaves_pending(result.result, [top, bottom])

  if bottom.is_constant() {
    return by(:multiple, :product([quotient_of(one, bottom), :derivative(top)]))
  }

  // A class meets 3/(4x²) as (3/4)x⁻², long before the quotient rule. Rewriting it takes no rule.
  if top.is_constant() {
    rest = plain_product(bottom.factors().filter(factor => not factor.is_constant()))
    if method == :negative_power or is_power_of_variable(rest) {
      divisor = product_of(bottom.factors().filter(factor => factor.is_constant()))
      return Rewrite {
        result: :derivative(scaled(quotient_of(top, divisor), reciprocal(rest))),
        rules: [],
      }
    }
  }

  difference = Formula.sum([
    :product([:derivative(top), bottom]),
    :product([:minus, top, :derivative(bottom)]),
  ])
  by(:quotient, :quotient(difference, squared(bottom)))
}

fn is_power_of_variable(formula: Formula) -> Bool {
  match formula {
    :variable | :call(:sqrt, :variable) => true
    :power(:variable, exponent) => exponent.is_constant()
    else => false
  }
}

// One over the formula, written as a power.
fn reciprocal(formula: Formula) -> Formula {
  claim every inner: Formula {
    if needs_own_step(inner) and formula.holds(inner) {
      result.holds(inner) or stands_in_for(result, inner)
    }
  }

  match formula {
    :call(:sqrt, base) => :power(base, negative_of(quotient_of(one, :number(2))))
    :power(base, exponent) if exponent.is_constant() => :power(base, negative_of(exponent))
    else => :power(formula, negative_of(one))
  }
}

// A fraction stays in front, where product_of would put the power above its bar.
fn scaled(coefficient: Formula, power: Formula) -> Formula {
  if coefficient == one { power } else { :product(coefficient.factors() + [power]) }
}

fn of_power(base: Formula, exponent: Formula) -> Rewrite {
  claim leaves_pending(result.result, [base, exponent])

  if exponent.is_constant() {
    lower = tidy_or_keep(sum_of([exponent, negative_of(one)]))
    lowered: Formula = if lower == one { base } else { :power(base, lower) }
    return chained(by(:power, :product(exponent.factors() + [lowered])), base)
  }

  (whole, log) = (Formula.power(base, exponent), Formula.call(:ln, base))
  if base == :e { return chained(by(:exponential, whole), exponent) }
  if base.is_constant() {
    return chained(by(:other_base, :product([whole, log])), exponent)
  }

  // If y = u^v then ln y = v ln u, and the chain rule gives y′ = y (v ln u)′.
  Rewrite {
    result: :product([whole, :derivative(product_of([exponent, log]))]),
    rules: [:logarithmic, :chain],
  }
}

fn of_function(function: Function, u: Formula) -> Rewrite {
  match function {
    :sin => by(:sine, :call(:cos, u))
    :cos => by(:sine, negative_of(:call(:sin, u)))
    :tan => by(:tangent, squared(:call(:sec, u)))
    :cot => by(:tangent, negative_of(squared(:call(:csc, u))))
    :sec => by(:tangent, :product([:call(:sec, u), :call(:tan, u)]))
    :csc => by(:tangent, :product([:minus, :call(:csc, u), :call(:cot, u)]))
    :arcsin => by(:inverse_trig, slope_of_arcsin(u))
    :arccos => by(:inverse_trig, negative_of(slope_of_arcsin(u)))
    :arctan => by(:inverse_trig, :quotient(one, :sum([one, squared(u)])))
    :ln => by(:logarithm, :quotient(one, u))
    :sqrt => by(:power, :quotient(one, :product([:number(2), :call(:sqrt, u)])))
    :trig => panic("a blank has no derivative")
  }
}

fn slope_of_arcsin(u: Formula) -> Formula {
  :quotient(one, :call(:sqrt, :sum([one, negative_of(squared(u))])))
}

fn squared(base: Formula) -> Formula { :power(base, :number(2)) }

// Anything inside a function or a power, other than the bare variable, calls for the chain rule.
fn chained(take outer: Rewrite, inside: Formula) -> Rewrite {
  if inside == :variable { return outer }
  Rewrite {
    result: :product(outer.result.factors() + [Formula.derivative(inside)]),
    rules: [Rule.chain] + outer.rules,
  }
}
