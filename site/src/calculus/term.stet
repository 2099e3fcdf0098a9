// A product or a quotient, seen as a coefficient times powers of different bases. In that form,
// multiplying and canceling are just arithmetic on exponents.
import ../formulas/formula { Formula, product_of, quotient_of }
import ../formulas/order { canonical }
import ./fraction { Fraction, TooLarge, half, one, zero }

pub data Power { base: Formula, exponent: Fraction }
pub data Term { coefficient: Fraction = one, powers: List<Power> = [] }

pub fn Term.of(formula: Formula) -> Term fails TooLarge {
  match formula {
    :number(value) => Term { coefficient: Fraction(value, 1) }
    :minus => Term { coefficient: one.negated() }
    :product(factors) => {
      var product = Term {}
      for factor in factors { product = product.times(Term.of(factor)) }
      product
    }
    :quotient(top, bottom) => Term.of(top).over(Term.of(bottom))
    :power(base, exponent) => term_of_power(base, exponent)
    :call(:sqrt, base) => single(base, half)
    else => single(formula, one)
  }
}

fn term_of_power(base: Formula, exponent: Formula) -> Term {
  Term { coefficient: number, powers } = Term.of(exponent)
  if not powers.is_empty() { return single(:power(base, exponent), one) }

  // Only a whole exponent can go inside, since the root of x² isn't x.
  if number.bottom == 1 { Term.of(base).raised(number.top) } else { single(base, number) }
}

fn single(base: Formula, exponent: Fraction) -> Term { Term { powers: [Power { base, exponent }] } }

pub fn Term.times(take self, other: Term) -> Term {
  var powers = @powers
  for power in other.powers {
    if powers.find_where(it => it.base == power.base) is some(at) {
      powers[at].exponent = powers[at].exponent.plus(power.exponent)
    } else {
      powers.push(power)
    }
  }

  powers.retain(power => power.exponent != zero)
  Term { coefficient: @coefficient.times(other.coefficient), powers }
}

pub fn Term.over(self, other: Term) -> Term { @times(other.raised(-1)) }

fn Term.raised(self, exponent: Int) -> Term {
  Term {
    coefficient: @coefficient.raised(exponent),
    powers: @powers.map(it => Power { ..it, exponent: it.exponent.times(Fraction(exponent, 1)) }),
  }
}

pub fn Term.exponent_of(self, base: Formula) -> Fraction {
  @powers.first_where(power => power.base == base)?.exponent else zero
}

// Whether one is a number times the other.
pub fn Term.is_like(self, other: Term) -> Bool { @coefficient_as(other) is not none }

// The coefficient that this term would have if it were written with the other's powers. It can be
// if they're like terms, as are eˣ eˣ and e²ˣ, or x/√(2x) and √(2x).
pub fn Term.coefficient_as(self, other: Term) -> Fraction? {
  if @powers.size == other.powers.size and @powers.all(power => other.powers.has(power)) {
    return @coefficient
  }

  ratio = @over(Term { powers: other.powers }).taken_apart() catch TooLarge(_) { return none }
  if ratio.powers.is_empty() { ratio.coefficient } else { none }
}

// Breaks up whatever can be, so that e^(2x + 1) becomes (eˣ)² e, and (2x)² becomes 4x².
fn Term.taken_apart(self) -> Term fails TooLarge {
  var whole = Term { coefficient: @coefficient }
  for Power { base, exponent } in @powers {
    match base {
      // The root of e²ˣ is eˣ, but the root of x² isn't x.
      :power(inner, rate) if exponent.bottom == 1 or inner == :e => for part in addends(rate) {
        whole = whole.times(power_by_term(inner, part.times(Term { coefficient: exponent })))
      }
      else => whole = whole.times(power_by_term(base, Term { coefficient: exponent }))
    }
  }

  whole
}

fn power_by_term(base: Formula, exponent: Term) -> Term fails TooLarge {
  Term { coefficient: number, powers } = exponent
  if not powers.is_empty() {
    return single(:power(base, Term { powers }.formula()), number)
  }

  if number.bottom == 1 { Term.of(base).raised(number.top) } else { single(base, number) }
}

// The terms of a sum, or of a number times a sum.
pub fn addends(formula: Formula) -> List<Term> fails TooLarge {
  formula.terms().flat_map(part => {
    term = Term.of(part)
    [Power { base: :sum(inside), exponent }] = term.powers else return [term]
    if exponent != one { return [term] }
    addends(:sum(inside)).map(it => it.times(Term { coefficient: term.coefficient }))
  })
}

// The largest term that divides both and leaves no fraction in either.
pub fn Term.shared_with(self, other: Term) -> Term {
  (a, b) = (@coefficient, other.coefficient)
  var powers = List<Power>()
  for Power { base, .. } in copy @powers + other.powers {
    exponent = @exponent_of(base).lesser(other.exponent_of(base))
    if exponent != zero and not powers.any(it => it.base == base) {
      powers.push(Power { base: copy base, exponent })
    }
  }

  Term {
    coefficient: Fraction(a.top.gcd(b.top), a.bottom * b.bottom / a.bottom.gcd(b.bottom)),
    powers,
  }
}

pub fn Term.formula(self) -> Formula fails TooLarge {
  if @coefficient == zero { return :number(0) }
  canonical(
    product_of([@coefficient.formula()] + @powers.map(it => power_of(it.base, it.exponent)))
  )
}

fn power_of(take base: Formula, exponent: Fraction) -> Formula fails TooLarge {
  if exponent.top < 0 {
    return quotient_of(:number(1), power_of(base, exponent.negated()))
  }

  if exponent == zero { return :number(1) }
  if exponent == one { return base }
  if exponent == half { return :call(:sqrt, base) }
  if base is :power(inner, rate) and exponent.bottom == 1 {
    return :power(inner, Term.of(rate).times(Term { coefficient: exponent }).formula())
  }

  :power(base, exponent.formula())
}
