// Refuses text that could be read as a product, but most likely wasn't meant as one.
import ./tokens { Mistake, Token }

// The tokens `before` and `after` are about to be multiplied, with no sign between them. A function
// isn't multiplied by its argument, so nothing here applies to the x in sin^2x.
pub fn check_product(before: [Token], after: [Token], has_gap: Bool) {
  (left, right) = (before[before.size - 1], after[0])

  // exp is a function's name too, though the reader takes an exponent on it for its argument.
  is_exponent = before_exponent(before) is some(base) and base is not [.., :exp]
  if is_exponent and not has_gap and right == :value(:variable) {
    fail Mistake { message: "Put brackets around the whole exponent, as in e^(2x) or e^(2)x." }
  }

  // A number with an exponent is a factor, as in x2^x and 3 2^x.
  if not right.is_number() or after is [_, :sign('^'), ..] { return }
  if not has_gap and left is :value(:variable | :e) | :sign(')') {
    fail Mistake {
      message: "That number needs a sign before it. Write x^2 for a power, or x*2 for a product.",
    }
  }

  if left.is_number() and before_exponent(before) is none {
    fail Mistake {
      message: "I found two numbers in a row. "
        + "Write 10000 with no space, 2 1/2 as 5/2, or 2*3 for a product.",
    }
  }
}

// If the tokens end in ^, any signs, and a number or #, this is all that comes before the ^.
fn before_exponent(tokens: [Token]) -> [Token]? {
  last = try tokens.last()
  if not last.is_number() and last != :value(:blank(:constant)) { return none }
  caret = try tokens[..tokens.size - 1].find_last_where(it => it is not :sign('+' | '-'))
  if tokens[caret] == :sign('^') { tokens[..caret] } else { none }
}
