// Reads a formula as a tutor would type it: 3x^2 sin x, e^(-x)/(1 + x), sin²(?a).
import ./formula { Formula, Function, negative_of, product_of, quotient_of, sum_of }
import ./preamble { cut_preamble }
import ./slips { check_call, check_product }
import ./tokenizer { max_typed_digits, respelled, tokenize }
import ./tokens { Mistake, Token, can_be_variable }

// A formula, and what its variable is called.
pub data Lettered { formula: Formula, letter: Char }

pub const max_typed_characters = 120

// The limit on length also limits how deeply the reader and its callers recurse.
pub fn parse(
  text: Str,
  max_characters: Int = max_typed_characters,
  max_digits: Int = max_typed_digits,
) -> Lettered fails Mistake {
  if text.char_count() > max_characters {
    fail Mistake { message: "A formula can have up to {max_characters} characters." }
  }

  plain = respelled(text)
  (named, rest) = cut_preamble(plain)
  found = tokenize(rest, max_digits)
  letter = variable_of(if found.letter is some(own) { named + [own] } else { named })
  var parser = Parser { tokens: found.list, gaps: found.gaps }
  whole = parser.read_sum()
  if parser.peek() is not none {
    fail Mistake { message: "There’s a “)” with no “(” before it." }
  }

  if is_over_zero(whole) { fail division_by_zero }
  Lettered { formula: whole, letter }
}

// `letters` are those that were named as the variable, and then the formula's own, if it has one.
fn variable_of(letters: [Char]) -> Char {
  claim succeeds == every letter in letters { can_be_variable(letter) and letter == letters[0] }

  // An answer is never a derivative in any letter but the one that was named.
  claim if succeeds {
    every letter in letters { result == letter }
  }

  if letters.first_where(it => not can_be_variable(it)) is some(letter) {
    fail Mistake { message: "“{letter}” can’t be the variable. Name another letter." }
  }

  named = letters.first() else return 'x'
  other = letters.first_where(it => it != named) else return named
  fail Mistake { message: "You named {named} as the variable, but I also found {other}." }
}

const division_by_zero = Mistake { message: "That divides by zero." }

// Gathering signs and divisors can leave a zero under the bar, as in x/-0 and 1/(0/x).
fn is_over_zero(formula: Formula) -> Bool {
  formula is :quotient(_, :number(0)) or formula.parts().any(is_over_zero)
}

type Parser { tokens: [Token], gaps: [Int], at: Int = 0 }

fn Parser.peek(self) -> Token? { @tokens.get(@at) }

fn Parser.eat(edit self, sign: Char) -> Bool {
  if @peek() != Token.sign(sign) { return false }
  @at += 1
  true
}

fn Parser.read_sum(edit self) -> Formula {
  var terms: List<Formula> = [@read_product()]
  while @peek() is some(:sign('+' | '-')) { terms.push(@read_product()) }
  sum_of(terms)
}

fn Parser.read_product(edit self) -> Formula {
  var product = @read_signed()
  loop {
    if @eat('/') {
      product = quotient_of(product, @read_divisor())
    } else if @eat('*') {
      product = product_of([product, @read_signed()])
    } else if @is_at_factor() {
      @check_silent_product()
      product = product_of([product, @read_signed()])
    } else {
      return product
    }
  }
}

fn Parser.is_at_factor(self) -> Bool {
  @peek() is some(:value(_) | :function(_) | :log(_) | :exp | :sign('('))
}

fn Parser.check_silent_product(self) { check_product(@tokens[..@at], @tokens[@at..], @gaps) }

fn Parser.read_divisor(edit self) -> Formula {
  divisor = @read_signed()
  if divisor == :number(0) { fail division_by_zero }
  divisor
}

fn Parser.read_signed(edit self) -> Formula {
  if @eat('-') { return negative_of(@read_signed()) }
  if @eat('+') { return @read_signed() }
  base = @read_base()
  if @eat('^') { raised(base, @read_signed()) } else { base }
}

fn raised(base: Formula, exponent: Formula) -> Formula {
  if exponent == :quotient(:number(1), :number(2)) {
    :call(:sqrt, base)
  } else {
    :power(base, exponent)
  }
}

// Whatever is missing is read as a blank, so that a formula has a shape while it's half typed.
fn Parser.read_base(edit self) -> Formula {
  if not @is_at_factor() { return :blank(:anything) }

  @at += 1
  match @tokens[@at - 1] {
    :value(value) => value
    :function(function) => @read_call(function)
    :log(base) => @read_call(:ln, divisor: :call(:ln, :number(base)))
    :exp => raised(:e, @read_argument())
    :sign(_) => @read_bracketed()
  }
}

// A sum ends only at a closing bracket or at the end of the text, which closes every bracket.
fn Parser.read_bracketed(edit self) -> Formula {
  inside = @read_sum()
  _ = @eat(')')
  inside
}

// By convention, sin^2 x is the square of sin x, but sin^-1 x is its inverse.
// A logarithm's base gives it a `divisor`, which is raised along with it.
fn Parser.read_call(edit self, function: Function, divisor: Formula = :number(1)) -> Formula {
  check_call(function, @tokens[@at..])
  exponent = if @eat('^') { @read_signed() } else { none }
  argument = @read_argument(is_root: function == :sqrt)
  if exponent == negative_of(:number(1)) { return :call(inverse_of(function), argument) }
  call = quotient_of(:call(function, argument), divisor)
  if exponent is some(power) { raised(call, power) } else { call }
}

fn inverse_of(function: Function) -> Function {
  match function {
    :sin => :arcsin
    :cos => :arccos
    :tan => :arctan
    else => fail Mistake { message: "I only know the inverses of sin, cos and tan." }
  }
}

fn Parser.read_argument(edit self, is_root: Bool = false) -> Formula {
  if @eat('(') { @read_bracketed() } else { @read_bare_argument(is_root) }
}

// Without brackets, an argument ends at its first factor that isn't a number, as in sin 2x cos x.
fn Parser.read_bare_argument(edit self, is_root: Bool) -> Formula {
  first = @read_signed()
  is_coefficient = first.factors().all(
    it => it is :minus | :number(_) | :pi | :blank(:constant) | :quotient(:number(_), :number(_))
  )
  can_go_on = match @peek() {
    some(:value(_)) => true
    // A textbook's sin 2(x + 1) is the sine of it all, but its √2(x + 1) is √2 times x + 1.
    some(:sign('(') | :function(:sqrt) | :exp) => not is_root
    else => false
  }

  if not (is_coefficient and can_go_on) { return first }
  @check_silent_product()
  product_of([first, @read_bare_argument(is_root)])
}
