// Reads the "y =", "f(x) =" or "d/dx" that a textbook puts before a formula.
import unicode { is_letter }
import ./tokenizer { cut_token }
import ./tokens { Mistake, raised_digit, sign_for }

// A phone's keyboard curls its quotes, and a textbook has real primes.
const primes = ['\'', '"', '‘', '’', '”', '′', '\u{2033}', '\u{2034}']

const equation = Mistake {
  message: "I can’t differentiate an equation. Type one formula, such as y = sin(x^2).",
}

// The letters that the preamble names as the variable, and the formula that follows it.
pub fn cut_preamble(text: Str) -> (List<Char>, Str) {
  (named, rest) = cut_name(text)
  (letter, formula) = cut_derivative(rest.trim()) else return (named, rest.trim())
  (named + [letter], formula)
}

fn cut_name(text: Str) -> (List<Char>, Str) {
  (left, some(right)) = text.cut('=') else return ([], text)
  if right.has('=') { fail equation }
  (variables_in_name(left), right)
}

// A name is like y, y'', f'(x) or dy/dx, and only the last two have a variable.
fn variables_in_name(text: Str) -> List<Char> {
  symbols = text.char_list().filter(c => not c.is_space()).map(c => sign_for(c) else c)
  match symbols {
    ['d' | 'D', top, '/', 'd' | 'D', bottom] if is_letter(top) and is_letter(bottom) => [bottom]
    [.., '(', inside, ')']
      if is_letter(inside) and is_primed_letter(symbols[..symbols.size - 3]) => [inside]
    else => if is_primed_letter(symbols) { [] } else { fail equation }
  }
}

fn is_primed_letter(symbols: [Char]) -> Bool {
  symbols is [letter, ..] and is_letter(letter) and symbols[1..].all(c => primes.has(c))
}

// The letter and the rest of the text, if it begins with d/d and then a letter.
fn cut_derivative(text: Str) -> (Char, Str)? {
  start = text.first_bytes(3)
  if not start.equals_no_case_ascii("d/d") { return none }
  (first, rest) = cut_token(text[start.size..]) catch Mistake(_) { return none }
  if first.letter is some(letter) { return (letter, rest) }

  // No formula begins with these, so d/de^d and d/dπ + 1 are formulas in d, as they'd be in x.
  if rest.trim().chars.next() is some(next) {
    if sign_for(next) is some('^' | '+' | '*' | '/') or raised_digit(next) is not none {
      return none
    }
  }

  match first.list {
    [:value(:e)] => ('e', rest)
    [:value(:pi)] => ('π', rest)
    else => none
  }
}
