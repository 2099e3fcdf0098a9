// A formula is a tree. Its variable has no name, so renaming it can't change anything: the letter
// is put aside when text is read, and only comes back when the formula is drawn.

// `trig` is for patterns, where it stands for any of the six functions before it.
pub type Function = sin | cos | sec | csc | tan | cot | trig | arcsin | arccos | arctan | ln | sqrt

// These are typed as `_`, `#` and `?name`.
pub type Blank = anything | constant | named(Text)

pub type Formula =
  | number(Int)
  | pi
  | e
  | variable
  // A sign is a factor, so -2x is the product of minus, 2 and x, and a - b is a + -b.
  | minus
  | sum(List<Formula>)
  | product(List<Formula>)
  | quotient(Formula, Formula)
  | power(Formula, Formula)
  | call(Function, Formula)
  | blank(Blank)
  // In a worked answer, this is a part that has yet to be differentiated.
  | derivative(Formula)
  // These mark the part that matched a pattern, and the parts that filled its blanks.
  | matched(Formula)
  | filled(Blank, Formula)

pub fn Function.is_trig(self) -> Bool { self is :sin | :cos | :tan | :sec | :csc | :cot | :trig }

// Joins terms into one flat sum, so that the way they were bracketed doesn't matter.
pub fn sum_of(terms: [Formula]) -> Formula {
  flat = terms.flat_map(term => term.terms())
  match flat {
    [] => :number(0)
    [only] => only
    else => :sum(flat)
  }
}

// Joins factors into one flat product, with at most one sign and one fraction bar. So wherever a
// sign or a divisor is written among the factors, the result has the same parts.
pub fn product_of(factors: [Formula]) -> Formula {
  claim every inner: Formula {
    if inner.is_solid() and is_in_any(factors, inner) { result.holds(inner) }
  }

  claim if every factor in factors { is_fixed(factor) } { is_fixed(result) }

  var gathered = Gathered {}
  for at, factor in factors {
    invariant every inner: Formula {
      if inner.is_solid() and is_in_any(factors[..at], inner) { gathered.holds(inner) }
    }

    invariant if every it in factors { is_fixed(it) } { gathered.is_fixed() }

    gathered.add(factor)
  }

  top = plain_product(gathered.above)
  bottom = plain_product(gathered.below)
  whole: Formula = if bottom == :number(1) { top } else { :quotient(top, bottom) }
  if gathered.is_negative { :product([Formula.minus] + whole.factors()) } else { whole }
}

pub fn quotient_of(top: Formula, bottom: Formula) -> Formula {
  product_of([:quotient(top, bottom)])
}

pub fn negative_of(formula: Formula) -> Formula { product_of([:minus, formula]) }

// The factors on each side of a fraction bar.
type Gathered { is_negative: Bool = false, above: List<Formula> = [], below: List<Formula> = [] }

fn Gathered.add(edit self, factor: Formula, is_above: Bool = true) {
  claim every inner: Formula {
    if inner.is_solid() and (factor.holds(inner) or (old self).holds(inner)) { @holds(inner) }
  }

  claim if is_fixed(factor) and (old self).is_fixed() { @is_fixed() }

  match factor {
    :number(1) => {}
    :minus => @is_negative = not @is_negative
    :product(factors) => for inner in factors { @add(inner, is_above: is_above) }
    :quotient(top, bottom) => {
      @add(top, is_above: is_above)
      @add(bottom, is_above: not is_above)
    }
    else => if is_above { @above.push(factor) } else { @below.push(factor) }
  }
}

spec fn Gathered.holds(self, inner: Formula) -> Bool {
  is_in_any(@above, inner) or is_in_any(@below, inner)
}

spec fn Gathered.is_fixed(self) -> Bool { @above.all(is_fixed) and @below.all(is_fixed) }

// Joins factors just as they are.
pub fn plain_product(factors: [Formula]) -> Formula {
  match factors {
    [] => :number(1)
    [only] => only
    else => :product(factors)
  }
}

pub fn Formula.terms(self) -> List<Formula> {
  if self is :sum(terms) { terms } else { [self] }
}

pub fn Formula.factors(self) -> List<Formula> {
  if self is :product(factors) { factors } else { [self] }
}

pub fn Formula.parts(self) -> List<Formula> {
  match self {
    :sum(parts) | :product(parts) => parts
    :quotient(a, b) | :power(a, b) => [a, b]
    :call(_, inner) | :derivative(inner) | :matched(inner) | :filled(_, inner) => [inner]
    :number(_) | :pi | :e | :variable | :minus | :blank(_) => []
  }
}

pub fn Formula.map_parts<E>(self, change: fn(Formula) -> Formula fails E) -> Formula fails E {
  match self {
    :sum(terms) => :sum(terms.map(change))
    :product(factors) => :product(factors.map(change))
    :quotient(top, bottom) => :quotient(change(top), change(bottom))
    :power(base, exponent) => :power(change(base), change(exponent))
    :call(function, argument) => :call(function, change(argument))
    :derivative(inner) => :derivative(change(inner))
    :matched(inner) => :matched(change(inner))
    :filled(blank, inner) => :filled(blank, change(inner))
    :number(_) | :pi | :e | :variable | :minus | :blank(_) => self
  }
}

// Whether `inner` is this formula, or is a part at any depth inside it.
pub spec fn Formula.holds(self, inner: Formula) -> Bool {
  self == inner or any part in @parts() { part.holds(inner) }
}

pub spec fn is_in_any(formulas: [Formula], inner: Formula) -> Bool {
  any formula in formulas { formula.holds(inner) }
}

// These stay whole when a product's signs and divisors are gathered.
pub spec fn Formula.is_solid(self) -> Bool { self is :sum(_) | :power(_, _) | :call(_, _) }

// Whether nothing in the formula is the variable, or is a blank that could hold it.
pub spec fn is_fixed(formula: Formula) -> Bool {
  formula is not :variable | :blank(:anything | :named(_))
    and every part in formula.parts() { is_fixed(part) }
}

pub fn Formula.is_constant(self) -> Bool {
  claim every inner: Formula {
    if result and @holds(inner) { is_fixed(inner) }
  }

  claim result == is_fixed(self)

  match self {
    :variable => false
    :blank(blank) => blank == :constant
    else => @parts().all(part => part.is_constant())
  }
}

pub fn Formula.size(self) -> Int { 1 + @parts().sum(part => part.size()) }

pub fn Formula.has_variable(self) -> Bool {
  self is :variable or @parts().any(part => part.has_variable())
}

pub fn Formula.has_blank(self) -> Bool {
  self is :blank(_) | :call(:trig, _) or @parts().any(part => part.has_blank())
}

// What's under the marks around this formula, though its parts keep theirs.
pub fn Formula.unmarked(self) -> read Formula {
  if self is :matched(inner) | :filled(_, inner) { inner.unmarked() } else { self }
}
