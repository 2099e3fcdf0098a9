// The pieces that typed text is split into, and what single characters stand for.
import ./formula { Formula, Function }

// What's wrong with the text, in words for the person who typed it.
pub data Mistake { message: Text }

pub type Token = value(Formula) | function(Function) | log(base: Int) | exp | sign(Char)

// A decimal is read as a quotient.
pub fn Token.is_number(self) -> Bool { self is :value(:number(_) | :quotient(_, _)) }

pub table sign_for(character: Char) -> Char? {
  '+'               => '+'
  '-' or '−' or '–' => '-'
  '*' or '·' or '×' => '*'
  '/' or '÷'        => '/'
  '^'               => '^'
  '(' or '[' or '{' => '('
  ')' or ']' or '}' => ')'
  else              => none
}

pub fn can_be_variable(letter: Char) -> Bool {
  letter is 'a'..='z' | 'A'..='Z' | 'α'..='ω' and letter is not 'e' | 'E' | 'π'
}

pub fn raised_digit(character: Char) -> Int? {
  ['⁰', '¹', '²', '³', '⁴', '⁵', '⁶', '⁷', '⁸', '⁹'].find(character)
}

// The digits before any point, if the text is a whole number such as 3 or 3.0.
pub fn whole_part(text: Str) -> Str? {
  (whole, decimals) = text.cut('.')
  is_whole = whole.bytes.all(c => c.is_digit()) and (decimals else "").bytes.all(c => c == '0')
  if is_whole and not whole.is_empty() { whole } else { none }
}
