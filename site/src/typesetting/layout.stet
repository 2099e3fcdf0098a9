// Decides where a formula's brackets, signs and gaps go. The page, plain text and LaTeX are all
// drawn from this one layout.
import ../formulas/formula { Blank, Formula }

// `minus` stands between two terms and `negative` before one. A `gap` is a silent multiplication.
pub type Sign = plus | minus | negative | dot | gap

pub type Piece =
  | number(Int)
  | letter(Char)
  | name(Text)
  | sign(Sign)
  | row(List<Piece>)
  | brackets(Piece)
  | fraction(Piece, Piece)
  | power(Piece, Piece)
  | root(Piece)
  | derivative(Char, Piece)
  | blank(Blank)
  | matched(Piece)
  | filled(Blank, Piece)

pub fn lay_out(formula: Formula, letter: Char) -> Piece {
  match formula {
    :number(value) => :number(value)
    :pi => :letter('π')
    :e => :letter('e')
    :variable => :letter(letter)
    :minus => :sign(:negative)
    :sum(terms) => lay_out_sum(terms, letter)
    :product(factors) => lay_out_product(factors, letter)
    :quotient(top, bottom) => :fraction(lay_out(top, letter), lay_out(bottom, letter))
    :power(base, exponent) => lay_out_power(base, lay_out(exponent, letter), letter)
    :call(:sqrt, argument) => :root(lay_out(argument, letter))
    :call(function, argument) => :row([:name(function.name), :brackets(lay_out(argument, letter))])
    :blank(blank) => :blank(blank)
    :derivative(inner) => :derivative(letter, lay_out(inner, letter))
    :matched(inner) => :matched(lay_out(inner, letter))
    :filled(blank, inner) => :filled(blank, lay_out(inner, letter))
  }
}

fn lay_out_sum(terms: [Formula], letter: Char) -> Piece {
  var row = List<Piece>()
  for term in terms {
    var piece = lay_out(term, letter)
    if not row.is_empty() and not piece.turn_into_subtraction() { row.push(:sign(:plus)) }
    row.push(piece)
  }

  :row(row)
}

// Returns false if the piece doesn't begin with a negative sign.
fn Piece.turn_into_subtraction(edit self) -> Bool {
  match edit self {
    :row(pieces) => pieces[0].turn_into_subtraction()
    :matched(inner) | :filled(_, inner) => inner.turn_into_subtraction()
    :sign(sign) => {
      sign = :minus
      true
    }
    else => false
  }
}

fn lay_out_product(factors: [Formula], letter: Char) -> Piece {
  var row = List<Piece>()
  for factor in factors {
    bare = lay_out(factor, letter)
    needs_brackets =
      factor.unmarked() is :sum(_) or (not row.is_empty() and bare.start() is :sign(_))
    piece: Piece = if needs_brackets { :brackets(bare) } else { bare }
    if row.last() is some(before) and sign_between(before.end(), piece.start()) is some(sign) {
      row.push(:sign(sign))
    }

    row.push(piece)
  }

  :row(row)
}

table sign_between(left: Piece, right: Piece) -> Sign? {
  :sign(_)                        | _                        => none
  _                               | :number(_) or :fraction(_, _) or :derivative(_, _) => Sign.dot
  :number(0..=1) or :fraction(_, _) or :derivative(_, _) | _ => Sign.dot
  :blank(:anything | :named(_))   | :blank(_)                => Sign.dot
  :number(_) or :blank(:constant) | :name(_)                 => Sign.gap
  :number(_) or :blank(:constant) | _                        => none
  :letter(_) or :brackets(_)      | :brackets(_)             => none
  _                               | _                        => Sign.gap
}

fn Piece.start(self) -> read Piece {
  match self {
    :row(pieces) => pieces[0].start()
    :power(inner, _) | :matched(inner) | :filled(_, inner) => inner.start()
    else => self
  }
}

fn Piece.end(self) -> read Piece {
  match self {
    :row(pieces) => pieces[pieces.size - 1].end()
    :matched(inner) | :filled(_, inner) => inner.end()
    else => self
  }
}

fn lay_out_power(base: Formula, take exponent: Piece, letter: Char) -> Piece {
  is_whole = exponent.is_single() and exponent.end() is :number(_)
  if is_whole and base is :call(function, argument) and function.is_trig() {
    return :row([:power(:name(function.name), exponent), :brackets(lay_out(argument, letter))])
  }

  piece = lay_out(base, letter)
  :power(if piece.is_single() { piece } else { :brackets(piece) }, exponent)
}

// Whether the piece holds together without brackets.
pub fn Piece.is_single(self) -> Bool {
  match self {
    :number(_) | :letter(_) | :blank(_) | :brackets(_) => true
    :matched(inner) | :filled(_, inner) => inner.is_single()
    else => false
  }
}
