// Typesets formulas as MathML.
import ../formulas/arrange { arranged }
import ../formulas/formula { Blank, Formula }
import ../typesetting/layout { Piece, Sign, lay_out }

// The lines of a worked answer keep their order, so that each can be followed from the last.
pub view Math(formula: Formula, letter: Char = 'x', keeps_order: Bool = false) {
  live piece = lay_out(if keeps_order { formula } else { arranged(formula) }, letter)

  <math displaystyle="true"><Drawn piece={@piece}/></math>
}

// Each piece is exactly one element, because MathML counts a fraction's and a power's children.
view Drawn(piece: Piece) {
  match piece {
    :number(value) => <mn>"{value}"</mn>
    :letter(letter) => <mi>"{letter}"</mi>
    :name(name) => <mi class.any-trig={name == "trig"}>{name}</mi>
    :sign(sign) => <DrawnSign sign={sign}/>
    :row(pieces) => <mrow>
      for i, part in pieces key i { <Drawn piece={part}/> }
    </mrow>
    :brackets(inner) => <Fenced piece={inner} open="(" close=")"/>
    :fraction(top, bottom) => <mfrac><Drawn piece={top}/><Drawn piece={bottom}/></mfrac>
    :power(base, exponent) => <msup><Drawn piece={base}/><Drawn piece={exponent}/></msup>
    :root(inner) => <msqrt><Drawn piece={inner}/></msqrt>
    :derivative(letter, inner) => <mrow class="pending">
      <mfrac displaystyle="false"><mi>"d"</mi><mrow><mi>"d"</mi><mi>"{letter}"</mi></mrow></mfrac>
      <Fenced piece={inner} open="[" close="]"/>
    </mrow>
    :blank(blank) => <mn class="blank ink-{ink(blank)}">{label(blank)}</mn>
    :matched(inner) => <mrow class="matched"><Drawn piece={inner}/></mrow>
    :filled(blank, inner) => <mrow class="filled ink-{ink(blank)}"><Drawn piece={inner}/></mrow>
  }
}

view Fenced(piece: Piece, open: Str, close: Str) {
  stretchy = if is_tall(piece) { "true" } else { "false" }

  <mrow>
    <mo stretchy={stretchy}>{open}</mo><Drawn piece={piece}/><mo stretchy={stretchy}>{close}</mo>
  </mrow>
}

view DrawnSign(sign: Sign) {
  match sign {
    :plus => <mo form="infix">"+"</mo>
    :minus => <mo form="infix">"−"</mo>
    :negative => <mo form="prefix">"−"</mo>
    :dot => <mo form="infix">"⋅"</mo>
    :gap => <mspace width="0.17em"></mspace>
  }
}

// Brackets grow around a fraction or a root, but look clumsy if they grow for every exponent.
fn is_tall(piece: Piece) -> Bool {
  match piece {
    :fraction(_, _) | :root(_) | :derivative(_, _) => true
    :row(pieces) => pieces.any(is_tall)
    :brackets(inner) | :power(inner, _) | :matched(inner) | :filled(_, inner) => is_tall(inner)
    else => false
  }
}

// A blank and whatever fills it share a color, and ?a, ?b and ?c each have their own.
fn ink(blank: Blank) -> Int {
  match blank {
    :anything => 0
    :constant => 1
    :named(name) => 2 + name.bytes.sum(byte => Int(byte)) % 3
  }
}

fn label(blank: Blank) -> Str {
  match blank {
    :anything => "?"
    :constant => "#"
    :named(name) => name
  }
}
