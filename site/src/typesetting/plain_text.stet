// Writes a formula as text that could be typed back in.
import ../formulas/arrange { arranged }
import ../formulas/formula { Blank, Formula }
import ./layout { Piece, Sign, lay_out }

pub fn text_of(formula: Formula, letter: Char = 'x') -> Text {
  spelled(lay_out(arranged(formula), letter))
}

// A formula with no variable has to name its letter, or it would be read back in x.
pub fn text_keeping_letter(formula: Formula, letter: Char) -> Text {
  text = text_of(formula, letter: letter)
  if letter == 'x' or formula.has_variable() { text } else { "d/d{letter} {text}" }
}

pub fn spelled(piece: Piece) -> Text {
  match piece {
    :number(value) => "{value}"
    :letter(letter) => "{letter}"
    :name(name) => name
    :sign(sign) => sign_text(sign)
    :row(pieces) => pieces.map(spelled).join("")
    :brackets(inner) => "({spelled(inner)})"
    :fraction(top, bottom) => "{beside_slash(top)}/{beside_slash(bottom)}"
    :power(base, exponent) if exponent.is_single() => "{spelled(base)}^{spelled(exponent)}"
    :power(base, exponent) => "{spelled(base)}^({spelled(exponent)})"
    :root(inner) => "sqrt({spelled(inner)})"
    :derivative(letter, inner) => "d/d{letter}[{spelled(inner)}]"
    :blank(blank) => blank_text(blank)
    :matched(inner) | :filled(_, inner) => spelled(inner)
  }
}

// A slash doesn't hold its two sides together as a fraction bar does.
fn beside_slash(piece: Piece) -> Text {
  match piece {
    :matched(inner) | :filled(_, inner) => beside_slash(inner)
    :row([:name(_), _]) => spelled(piece)
    :row(_) | :fraction(_, _) => "({spelled(piece)})"
    else => spelled(piece)
  }
}

table sign_text(sign: Sign) -> Str {
  :plus     => " + "
  :minus    => " - "
  :negative => "-"
  :dot      => " * "
  :gap      => " "
}

fn blank_text(blank: Blank) -> Text {
  match blank {
    :anything => "_"
    :constant => "#"
    :named(name) => "?{name}"
  }
}
