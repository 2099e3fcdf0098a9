// Typesets formulas as MathML.
import ../formulas/arrange { arranged }
import ../formulas/formula { Blank, Formula }
import ../typesetting/layout { Piece, Sign, lay_out }

// The lines of a worked answer keep their order, so that each can be followed from the last.
pub view Math(formula: Formula, letter: Char = 'x', keeps_order: Bool = false) {
  live piece = lay_out(if keeps_order { formula } else { arranged(formula) }, letter)

  <math displaystyle="true" style.--width={width_of(@piece)}><Drawn piece={@piece}/></math>
}

// Each piece is exactly one element, because MathML counts a fraction's and a power's children.
view Drawn(piece: Piece) {
  match piece {
    :number(value) => <mn>"{value}"</mn>
    :letter(letter) => <mi>"{letter}"</mi>
    :name(name) => <mi class.any-trig={name == "trig"}>{name}</mi>
    :sign(sign) => <DrawnSign sign={sign}/>
    :row(pieces) => <mrow>
      for i, part in pieces key i { <Drawn piece={part}/> }
    </mrow>
    :brackets(inner) => <Fenced piece={inner} open="(" close=")"/>
    :fraction(top, bottom) => <mfrac><Drawn piece={top}/><Drawn piece={bottom}/></mfrac>
    :power(base, exponent) => <msup><Drawn piece={base}/><Drawn piece={exponent}/></msup>
    :root(inner) => <msqrt><Drawn piece={inner}/></msqrt>
    :derivative(letter, inner) => <mrow class="pending">
      <mfrac displaystyle="false"><mi>"d"</mi><mrow><mi>"d"</mi><mi>"{letter}"</mi></mrow></mfrac>
      <Fenced piece={inner} open="[" close="]"/>
    </mrow>
    :blank(:anything) => <mrow class="blank ink-0" aria-label="blank">
      <mspace width="0.55em" height="0.7em"></mspace>
    </mrow>
    :blank(blank) => <mn class="blank ink-{ink(blank)}">{label(blank)}</mn>
    :matched(inner) => <mrow class="matched"><Drawn piece={inner}/></mrow>
    :filled(blank, inner) => <mrow class="filled ink-{ink(blank)}"><Drawn piece={inner}/></mrow>
  }
}

view Fenced(piece: Piece, open: Str, close: Str) {
  stretchy = if is_tall(piece) { "true" } else { "false" }

  <mrow>
    <mo stretchy={stretchy}>{open}</mo><Drawn piece={piece}/><mo stretchy={stretchy}>{close}</mo>
  </mrow>
}

view DrawnSign(sign: Sign) {
  match sign {
    :plus => <mo form="infix">"+"</mo>
    :minus => <mo form="infix">"−"</mo>
    :negative => <mo form="prefix">"−"</mo>
    :dot => <mo form="infix">"⋅"</mo>
    :gap => <mspace width="0.17em"></mspace>
  }
}

// Brackets grow around a fraction or a root, but look clumsy if they grow for every exponent.
fn is_tall(piece: Piece) -> Bool {
  match piece {
    :fraction(_, _) | :root(_) | :derivative(_, _) => true
    :row(pieces) => pieces.any(is_tall)
    :brackets(inner) | :power(inner, _) | :matched(inner) | :filled(_, inner) => is_tall(inner)
    else => false
  }
}

// The most ems that the piece takes up in a wide math font. It's reckoned and not measured, since
// a browser lays a page out for printing without running any of its code.
fn width_of(piece: Piece) -> F64 {
  match piece {
    :number(value) => 0.7 * F64("{value}".size)
    :letter('A'..='Z' | 'm' | 'w' | 'φ' | 'ψ' | 'ω') => 1.3
    :letter(_) => 0.85
    :name(name) => 0.6 * F64(name.size)
    :sign(:gap) => 0.2
    :sign(_) => 1.4
    :row(pieces) => pieces.map(width_of).sum()
    :brackets(inner) => fenced_width(inner)
    :fraction(top, bottom) => max(width_of(top), width_of(bottom)) + 0.3
    :power(base, exponent) => width_of(base) + width_of(exponent)
    :root(inner) => width_of(inner) + 1.2
    :derivative(letter, inner) => width_of(:letter(letter)) + 1.0 + fenced_width(inner)
    :blank(blank) => 1.3 * F64(max(1, label(blank).char_count())) + 0.8
    :matched(inner) | :filled(_, inner) => width_of(inner) + 0.4
  }
}

fn fenced_width(piece: Piece) -> F64 {
  width_of(piece) + if is_tall(piece) { 1.6 } else { 1.0 }
}

// A blank and whatever fills it share a color, and ?a, ?b and ?c each have their own.
fn ink(blank: Blank) -> Int {
  match blank {
    :anything => 0
    :constant => 1
    :named(name) => 2 + name.bytes.sum(byte => Int(byte)) % 3
  }
}

fn label(blank: Blank) -> Str {
  match blank {
    :anything => ""
    :constant => "#"
    :named(name) => name
  }
}
