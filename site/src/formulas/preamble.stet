// Reads the "y =", "f(x) =" or "d/dx" that a textbook puts before a formula.
import unicode { is_letter }
import ./tokens { Mistake, cut_derivative, sign_for }

// A phone's keyboard curls its quotes, and a textbook has real primes.
const primes = ['\'', '"', '‘', '’', '”', '′', '\u{2033}', '\u{2034}']

const equation = Mistake {
  message: "I can’t differentiate an equation. Type one formula, such as y = sin(x^2).",
}

// The letters that the preamble names as the variable, and the formula that follows it.
pub fn cut_preamble(text: Str) -> (List<Char>, Str) {
  (named, rest) = cut_name(text)
  (letter, formula) = cut_derivative(rest.trim()) else return (named, rest.trim())
  (named + [letter], formula)
}

fn cut_name(text: Str) -> (List<Char>, Str) {
  (left, some(right)) = text.cut('=') else return ([], text)
  if right.has('=') { fail equation }
  (variables_in_name(left), right)
}

// A name is like y, y'', f'(x) or dy/dx, and only the last two have a variable.
fn variables_in_name(text: Str) -> List<Char> {
  symbols = text.char_list().filter(c => not c.is_space()).map(c => sign_for(c) else c)
  match symbols {
    ['d' | 'D', top, '/', 'd' | 'D', bottom] if is_letter(top) and is_letter(bottom) => [bottom]
    [.., '(', inside, ')']
      if is_letter(inside) and is_primed_letter(symbols[..symbols.size - 3]) => [inside]
    else => if is_primed_letter(symbols) { [] } else { fail equation }
  }
}

fn is_primed_letter(symbols: [Char]) -> Bool {
  symbols is [letter, ..] and is_letter(letter) and symbols[1..].all(c => primes.has(c))
}
