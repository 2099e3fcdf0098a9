// Drops the "y =", "f(x) =" or "d/dx" that a textbook puts before a formula.
import unicode { is_letter }
import ./tokens { Mistake, after_derivative, sign_for }

// A phone's keyboard curls its quotes, and a textbook has real primes.
const primes = ['\'', '"', '‘', '’', '”', '′', '\u{2033}', '\u{2034}']

pub fn without_preamble(text: Str) -> Str {
  rest = without_name(text).trim()
  after_derivative(rest) else rest
}

fn without_name(text: Str) -> Str {
  (left, some(right)) = text.cut('=') else return text
  if is_name(left) and not right.has('=') { return right }
  fail Mistake {
    message: "I can’t differentiate an equation. Type one formula, such as y = sin(x^2).",
  }
}

// A name is like y, y'', f'(x) or dy/dx.
fn is_name(text: Str) -> Bool {
  symbols = text.char_list().filter(c => not c.is_space()).map(c => sign_for(c) else c)
  match symbols {
    ['d' | 'D', top, '/', 'd' | 'D', bottom] => is_letter(top) and is_letter(bottom)
    [.., '(', inside, ')'] => is_letter(inside) and is_primed_letter(symbols[..symbols.size - 3])
    else => is_primed_letter(symbols)
  }
}

fn is_primed_letter(symbols: [Char]) -> Bool {
  symbols is [letter, ..] and is_letter(letter) and symbols[1..].all(c => primes.has(c))
}
