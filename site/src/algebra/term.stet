// A product or a quotient, seen as a coefficient times powers of different bases. In that form,
// multiplying and canceling are just arithmetic on exponents.
import ../formulas/formula { Formula, product_of, quotient_of }
import ../formulas/order { canonical }
import ./fraction { DividesByZero, Fraction, TooLarge, half, largest, one, zero }
import ./power { Power }

// Whatever would take a number over a billion is left among the powers, as (3x)¹⁹ is.
pub data Term { coefficient: Fraction = one, powers: List<Power<Fraction>> = [] }

pub fn Term.of(formula: Formula) -> Term { Term.gathered(formula).opened() }

// This fails where `of` would leave something that's too large.
pub fn Term.in_full(formula: Formula) -> Term {
  term = Term.of(formula)
  if term.powers.any(power => can_open(power)) { fail TooLarge {} }
  term
}

fn Term.gathered(formula: Formula) -> Term {
  match formula {
    :number(value) => Term { coefficient: Fraction(value, 1) }
    :minus => Term { coefficient: one.negated() }
    :product(factors) => {
      var product = Term {}
      for factor in factors { product = product.times(Term.gathered(factor)) }
      product
    }
    :quotient(top, bottom) => Term.gathered(top).over(Term.gathered(bottom))
    :power(base, exponent) => term_of_power(base, exponent)
    :call(:sqrt, base) => single(base, half)
    else => single(formula, one)
  }
}

fn term_of_power(base: Formula, exponent: Formula) -> Term {
  Term { coefficient: number, powers } = Term.of(exponent)
  if not powers.is_empty() { return single(:power(base, exponent), one) }

  // Only a whole exponent can go inside, since the root of x² isn't x.
  if number.bottom != 1 { return single(base, number) }

  // Whether a coefficient's power will fit depends on the rest of the product.
  inside = Term.gathered(base)
  if inside.coefficient == zero { return inside.raised(number.top) }
  if not inside.coefficient.is_trivial() { return single(base, number) }
  inside.raised(number.top) catch TooLarge(_) { single(base, number) }
}

fn single(base: Formula, exponent: Fraction) -> Term { Term { powers: [Power { base, exponent }] } }

// Multiplies out each whole power that fits, such as (3x)², or the (3x)¹ that √(3x) √(3x) makes.
// One that would divide by zero stays too, as 0⁻¹ does in 1/(√0 √0).
fn Term.opened(take self) -> Term {
  for at, power in @powers {
    if not can_open(power) { continue }
    rest = Term { coefficient: @coefficient, powers: @powers[..at] + @powers[at + 1..] }
    product = {
      rest.times_power(Term.gathered(power.base), power.exponent.top)
    } catch TooLarge(_) | DividesByZero(_) {
      continue
    }

    return product.opened()
  }

  self
}

fn can_open(power: Power<Fraction>) -> Bool {
  power.exponent.bottom == 1 and match power.base {
    :number(_) | :product(_) | :quotient(_, _) | :minus | :call(:sqrt, _) => true
    :power(_, exponent) => exponent is :number(_) | :quotient(:number(_), :number(_))
    else => false
  }
}

pub fn Term.times(take self, other: Term) -> Term {
  var powers = @powers
  for power in other.powers { add_power(edit powers, power) }

  (a, b) = (@coefficient, other.coefficient)
  coefficient = a.times(b) catch TooLarge(_) {
    (first, second) = (Fraction(a.top, b.bottom), Fraction(b.top, a.bottom))
    Fraction(
      product_or_smaller(first.top, second.top, one, edit powers),
      product_or_smaller(first.bottom, second.bottom, one.negated(), edit powers),
    )
  }

  powers.retain(power => power.exponent != zero)
  Term { coefficient, powers }
}

// If two exponents are too large to add, their base is there twice.
fn add_power(edit powers: List<Power<Fraction>>, power: Power<Fraction>) {
  for edit other in powers {
    if other.base != power.base { continue }
    other.exponent = other.exponent.plus(power.exponent) catch TooLarge(_) { continue }
    return
  }

  powers.push(power)
}

// If the product is too large, the larger number joins the powers, with this exponent.
fn product_or_smaller(
  a: Int,
  b: Int,
  exponent: Fraction,
  edit powers: List<Power<Fraction>>,
) -> Int {
  if (a * b).abs() <= largest { return a * b }
  larger = max(a.abs(), b.abs())
  add_power(edit powers, Power { base: :number(larger), exponent })
  a * b / larger
}

pub fn Term.over(self, other: Term) -> Term { @times(other.raised(-1)) }

pub fn Term.raised(self, exponent: Int) -> Term { Term {}.times_power(self, exponent) }

// This fails if the result's coefficient or an exponent would be too large, or if it's a negative
// power of zero.
fn Term.times_power(self, base: Term, exponent: Int) -> Term {
  Term { coefficient: @coefficient.times_power(base.coefficient, exponent), powers: @powers }.times(
    Term {
      powers: base.powers.map(it => Power {
        ..it,
        exponent: it.exponent.times(Fraction(exponent, 1)),
      }),
    }
  )
}

pub fn Term.exponent_of(self, base: Formula) -> Fraction {
  @powers.first_where(power => power.base == base)?.exponent else zero
}

// Whether one is a number times the other.
pub fn Term.is_like(self, other: Term) -> Bool { @coefficient_as(other) is not none }

// This is none if they aren't like terms, or if their total is too large.
pub fn Term.plus(self, other: Term) -> Term? {
  total = @coefficient.plus(try other.coefficient_as(self)) catch TooLarge(_) { return none }
  Term { coefficient: total, powers: @powers }
}

// The coefficient that this term would have if it were written with the other's powers. It can be
// if they're like terms, as are eˣ eˣ and e²ˣ, or x/√(2x) and √(2x).
fn Term.coefficient_as(self, other: Term) -> Fraction? {
  has_same_powers = @powers.size == other.powers.size
    and @powers.all(
      power => @powers.count(it => it == power) == other.powers.count(it => it == power)
    )
  if has_same_powers { return @coefficient }

  ratio = @over(Term { powers: other.powers }).taken_apart() catch TooLarge(_) | DividesByZero(_) {
    return none
  }

  if ratio.powers.is_empty() { ratio.coefficient } else { none }
}

// Breaks up whatever can be, so that e^(2x + 1) becomes (eˣ)² e, and (2x)² becomes 4x².
fn Term.taken_apart(self) -> Term {
  var whole = Term { coefficient: @coefficient }
  for Power { base, exponent } in @powers {
    match base {
      // A whole exponent can always go inside, but a root only does for e. `as_power` allows more
      // bases. They'd be as sound here, but would collect √(2²ˣ) + 2ˣ, and so change answers.
      :power(inner, rate) if exponent.bottom == 1 or inner == :e => for part in addends(rate) {
        whole = whole.times(power_by_term(inner, part.times(Term { coefficient: exponent })))
      }
      else => whole = whole.times(power_by_term(base, Term { coefficient: exponent }))
    }
  }

  whole
}

fn power_by_term(base: Formula, exponent: Term) -> Term {
  Term { coefficient: number, powers } = exponent
  if not powers.is_empty() {
    return single(:power(base, Term { powers }.formula()), number)
  }

  if number.bottom == 1 { Term.of(base).raised(number.top) } else { single(base, number) }
}

// The terms of a sum, or of a number times a sum.
pub fn addends(formula: Formula) -> List<Term> {
  formula.terms().flat_map(part => {
    term = Term.of(part)
    [Power { base: :sum(inside), exponent }] = term.powers else return [term]
    if exponent != one { return [term] }
    addends(:sum(inside)).map(it => it.times(Term { coefficient: term.coefficient }))
  })
}

// The largest term that divides both and leaves no fraction in either.
pub fn Term.shared_with(self, other: Term) -> Term {
  var powers = List<Power<Fraction>>()
  for Power { base, .. } in copy @powers + other.powers {
    exponent = @exponent_of(base).lesser(other.exponent_of(base))
    if exponent != zero and not powers.any(it => it.base == base) {
      powers.push(Power { base: copy base, exponent })
    }
  }

  Term {
    coefficient: @coefficient.common_divisor(other.coefficient) catch TooLarge(_) { one },
    powers,
  }
}

pub fn Term.formula(self) -> Formula {
  if @coefficient == zero { return :number(0) }
  Term { coefficient, powers } = @opened()
  canonical(product_of([coefficient.formula()] + powers.map(it => power_of(it.base, it.exponent))))
}

fn power_of(take base: Formula, exponent: Fraction) -> Formula {
  if exponent.top < 0 {
    return quotient_of(:number(1), power_of(base, exponent.negated()))
  }

  if exponent == zero { return :number(1) }
  if exponent == one { return base }
  if exponent == half { return :call(:sqrt, base) }
  if base is :power(inner, rate) and exponent.bottom == 1 {
    return :power(inner, Term.of(rate).times(Term { coefficient: exponent }).formula())
  }

  :power(base, exponent.formula())
}
