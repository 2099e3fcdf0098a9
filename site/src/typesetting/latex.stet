// Writes formulas as LaTeX, for a tutor's own handouts.
import ../formulas/arrange { arranged }
import ../formulas/parse { Lettered }
import ./layout { Piece, Sign, lay_out }

// These are in the order of α to ω in Unicode. LaTeX has no omicron, and uses an o.
const greek_letters: List<Str> = [
  `\alpha`,
  `\beta`,
  `\gamma`,
  `\delta`,
  `\varepsilon`,
  `\zeta`,
  `\eta`,
  `\theta`,
  `\iota`,
  `\kappa`,
  `\lambda`,
  `\mu`,
  `\nu`,
  `\xi`,
  `o`,
  `\pi`,
  `\rho`,
  `\varsigma`,
  `\sigma`,
  `\tau`,
  `\upsilon`,
  `\varphi`,
  `\chi`,
  `\psi`,
  `\omega`,
]

pub fn numbered_list(heading: Str, items: [Lettered]) -> Text {
  lines = items.map(
    item => `  \item $\displaystyle ` + latex(lay_out(arranged(item.formula), item.letter)) + "$\n"
  )
  "{heading}\n\\begin\{enumerate}\n{lines.join("")}\\end\{enumerate}\n"
}

fn latex(piece: Piece) -> Text {
  match piece {
    :number(value) => "{value}"
    :letter(letter) => if letter is 'α'..='ω' {
      "{greek_letters[Int(letter) - Int('α')]} "
    } else {
      "{letter}"
    }
    :name(name) => `\` + name
    :sign(sign) => sign_latex(sign)
    :row(pieces) => pieces.map(latex).join("")
    :brackets(inner) => `\left(` + latex(inner) + `\right)`
    :fraction(top, bottom) => `\frac` + braced(top) + braced(bottom)
    :power(base, exponent) => latex(base) + "^" + braced(exponent)
    :root(inner) => `\sqrt` + braced(inner)
    else => panic("only questions and final answers are written as LaTeX")
  }
}

fn braced(piece: Piece) -> Text { "\{{latex(piece)}}" }

table sign_latex(sign: Sign) -> Str {
  :plus     => " + "
  :minus    => " - "
  :negative => "-"
  :dot      => ` \cdot `
  :gap      => " "
}
