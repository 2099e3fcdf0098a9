// Splits typed text into the numbers, names, blanks and signs that a formula is made of.
import scan
import ./formula { Formula, Function }
import ./slips { check_root }
import ./tokens { Mistake, Token, can_be_variable, raised_digit, sign_for, whole_part }

// `letter` is what the variable was called, if there was one. `gaps` has the position of each token
// that's set apart from the one before it, by a space or by the end of a superscript.
pub data Tokens { list: List<Token> = [], letter: Char? = none, gaps: List<Int> = [] }

const digits = ascii_set("0123456789.")
pub const max_typed_digits = 9

// There's no "asin" here, since that's a times sin when the variable is called a.
const function_names: List<(Text, Function)> =
  Function.all.map(f => (Text(f.name), f)) + [("√", Function.sqrt)]

// The rest of the reader only knows these spellings.
pub fn respelled(text: Str) -> Text {
  var input = scan.new(text.replace("**", "^")), plain = ""
  loop {
    plain.push_char(
      if eat_name(edit input, "theta") { 'θ' } else { input.next() else return plain }
    )
  }
}

// A name can be in capitals. Elsewhere they matter, since t and T are different variables.
fn eat_name(edit input: scan.Scanner, name: Str) -> Bool {
  typed = input.rest.first_bytes(name.size)
  typed.equals_no_case_ascii(name) and input.eat(typed)
}

pub fn tokenize(text: Str, max_digits: Int) -> Tokens {
  var input = scan.new(text), tokens = Tokens {}
  loop {
    end_of_last = input.offset()
    if input.skip_to_token() is none { return tokens }
    if input.offset() > end_of_last { tokens.gaps.push(tokens.list.size) }
    tokens.read_one(edit input, max_digits)
  }
}

// Reads one token, and returns the text that follows it.
pub fn cut_token(text: Str) -> (Tokens, Str) {
  var input = scan.new(text), tokens = Tokens {}
  tokens.read_one(edit input, max_typed_digits)
  (tokens, input.rest)
}

fn Tokens.read_one(edit self, edit input: scan.Scanner, max_digits: Int) {
  for (name, function) in function_names {
    if not eat_name(edit input, name) { continue }
    if function == :sqrt { check_root(input.rest) }
    return @list.push(:function(function))
  }

  if eat_name(edit input, "log") { return @list.push(read_log(edit input)) }
  if eat_name(edit input, "exp") { return @list.push(:exp) }
  if eat_name(edit input, "pi") or input.eat("π") { return @list.push(:value(:pi)) }
  number = input.eat_while(digits)
  if not number.is_empty() {
    return @list.push(:value(read_number(number, max_digits: max_digits)))
  }

  raised = input.eat_chars_while(c => raised_digit(c) is not none)
  if not raised.is_empty() {
    @list.extend([:sign('^'), :value(read_raised(raised))])
    return @gaps.push(@list.size)
  }

  character = input.next() else return
  @list.push(match character {
    'e' | 'E' => :value(:e)
    '_' | '□' => :value(:blank(:anything))
    '#' => :value(:blank(:constant))
    '?' => :value(read_blank(edit input))
    _ if can_be_variable(character) => @read_variable(character)
    else => :sign(sign_for(character) else fail Mistake { message: "I can’t read “{character}”." })
  })
}

fn Tokens.read_variable(edit self, letter: Char) -> Token {
  if @letter is some(first) and first != letter {
    fail Mistake {
      message: "I found two variables, {first} and {letter}. "
        + "Check the names of your functions, or write ?a for a blank.",
    }
  }

  @letter = letter
  :value(:variable)
}

// Reads any base that follows "log". With none, it's the natural logarithm.
fn read_log(edit input: scan.Scanner) -> Token {
  var ahead = input
  base = eat_log_base(edit ahead) else return :function(:ln)
  input = ahead

  if whole_part(base) is some(whole) and read_number(whole) is :number(value) and value >= 2 {
    return :log(value)
  }

  fail Mistake { message: "The base of a logarithm must be a whole number from 2 up." }
}

// What's written where a base would go, whether or not it's a good one.
fn eat_log_base(edit input: scan.Scanner) -> Text? {
  has_underscore = input.eat("_")
  number = input.eat_while(digits)
  if not number.is_empty() {
    return if has_underscore or sign_for(try input.peek()) == '(' { number } else { none }
  }

  if not has_underscore { return none }

  // The underscore is a blank before a space, a sign or an exponent, as in log_ + 1 and log_². But
  // a negative number is taken for a base, so that log_-2(x) is refused and not read as a sum.
  first = try input.next()
  match sign_for(first) {
    some('(') if not input.rest.is_blank() => {
      inside = input.eat_chars_while(c => sign_for(c) != ')')
      _ = input.next()
      inside.trim()
    }
    some('-') if digits.has(try input.peek_byte()) => "-{input.eat_while(digits)}"
    none if not first.is_space() and raised_digit(first) is none => "{first}"
    else => none
  }
}

fn read_blank(edit input: scan.Scanner) -> Formula {
  name = input.eat_chars_while(c => c is 'a'..='z' | 'A'..='Z' | 'α'..='ω' | '0'..='9')
  :blank(if name.is_empty() { :anything } else { :named(name) })
}

// A decimal becomes a fraction in its lowest terms.
fn read_number(text: Str, max_digits: Int = max_typed_digits) -> Formula {
  (whole, after_point) = text.cut('.')
  decimals = after_point else ""
  if whole.size + decimals.size > max_digits {
    fail Mistake { message: "A number can have up to {max_digits} digits." }
  }

  var top = "{whole}{decimals}".to_int() else fail Mistake { message: "“{text}” isn’t a number." }
  var bottom = Int(10).pow(decimals.size)
  for prime in [2, 5] {
    while top % prime == 0 and bottom % prime == 0 {
      top /= prime
      bottom /= prime
    }
  }

  formula.quotient_of(:number(top), :number(bottom))
}

fn read_raised(text: Str) -> Formula {
  var lowered = ""
  for character in text.chars {
    if raised_digit(character) is some(digit) { lowered.add("{digit}") }
  }

  read_number(lowered)
}
