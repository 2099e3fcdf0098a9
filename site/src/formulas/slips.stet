// Refuses text that could be read, but most likely wasn't meant as it would be.
import ./formula { Function }
import ./tokens { Mistake, Token, whole_part }

// The tokens `before` and `after` are about to be multiplied, with no sign between them. A function
// isn't multiplied by its argument, so nothing here applies to the x in sin^2x.
pub fn check_product(before: [Token], after: [Token], gaps: [Int]) {
  (left, right, has_gap) = (before[before.size - 1], after[0], gaps.has(before.size))

  if not has_gap and right == :value(:variable) and ends_in_bare_exponent(before, gaps) {
    fail Mistake { message: "Put brackets around the whole exponent, as in e^(2x) or e^(2)x." }
  }

  // A number with an exponent is a factor, as in x2^x and 3 2^x.
  if not right.is_number() or after is [_, :sign('^'), ..] { return }
  if not has_gap and left is :value(:variable | :e) | :sign(')') {
    fail Mistake {
      message: "That number needs a sign before it. Write x^2 for a power, or x*2 for a product.",
    }
  }

  if left.is_number() and before_caret(before[..before.size - 1]) is none {
    fail Mistake {
      message: "I found two numbers in a row. "
        + "Write 10000 with no space, 2 1/2 as 5/2, or 2*3 for a product.",
    }
  }
}

// Whether the tokens end in a ^, and then a # or an unbroken run of numbers and π. One on a
// function's name doesn't count, since sin^2πx is the square of sin(πx).
fn ends_in_bare_exponent(tokens: [Token], gaps: [Int]) -> Bool {
  start = if tokens is [.., :value(:blank(:constant))] {
    tokens.size - 1
  } else {
    (tokens.find_last_where(it => not it.is_number() and it != :value(:pi)) else -1) + 1
  }

  start < tokens.size
    and not gaps.any(gap => start < gap < tokens.size)
    and before_caret(tokens[..start]) is some(base)
    and base is not [.., :function(_) | :log(_) | :exp]
}

// If the tokens end in ^ and any signs, this is all that comes before the ^.
fn before_caret(tokens: [Token]) -> [Token]? {
  caret = try tokens.find_last_where(it => it is not :sign('+' | '-'))
  if tokens[caret] == :sign('^') { tokens[..caret] } else { none }
}

// `after` follows the function's name. tan⁻¹ x is often pasted as tan−1 x.
pub fn check_call(function: Function, after: [Token]) {
  if function.is_trig() and after is [:sign('-'), :value(:number(1)), ..] {
    fail Mistake {
      message: "That looks like an inverse. Write arcsin(x), arccos(x) or arctan(x), "
        + "or else put the argument in brackets.",
    }
  }
}

// LaTeX writes a cube root as sqrt[3]{x}, which would be read as √3 times x. This goes by the text,
// since tokens don't tell one kind of bracket from another.
pub fn check_root(after_root: Str) {
  (inside, some(_)) = (after_root.strip_prefix("[") else return).cut(']') else return
  if whole_part(inside.trim()) is none { return }
  fail Mistake {
    message: "Write a root as a power, such as x^(1/3) for a cube root. For √3, write sqrt(3).",
  }
}
