import random
import ./formula { Formula }
import ./order { canonical }
import ./parse { parse }

pub fn formula_of(text: Str) -> Formula {
  found = parse(text, max_characters: text.size) catch mistake { panic("{mistake.message}") }
  canonical(found.formula)
}

// Every text that's made of at most `count` of the pieces.
pub fn texts_of(pieces: [Str], count: Int) -> List<Text> {
  if count == 0 { return [""] }
  [Text("")] + texts_of(pieces, count - 1).flat_map(text => pieces.map(piece => "{text}{piece}"))
}

// The different problems that a tutor would get by typing these. Some give none, being mistakes or
// patterns.
pub fn typed_problems(texts: [Text]) -> List<Formula> {
  var formulas = Set<Formula>()
  for text in texts {
    formula = parse(text).formula catch _ { continue }
    if not formula.has_blank() { formulas.add(canonical(formula)) }
  }

  formulas.keys()
}

// Writes random formulas. Two scribes with one seed write the same ones, but for the order of
// their sums and products, which `shuffle` decides.
pub type Scribe { choices: random.Rng, shuffles: random.Rng }

pub fn Scribe.new(seed: Int, shuffle: Int = 0) -> Scribe {
  Scribe { choices: random.new(seed), shuffles: random.new(shuffle) }
}

const functions = [
  "sin", "cos", "tan", "sec", "csc", "cot", "arcsin", "arccos", "arctan", "ln", "sqrt", "e^", "2^",
]

const exponents = ["2", "3", "-1", "-2", "(3/2)", "pi"]

pub fn Scribe.write(edit self, depth: Int, leaves: [Str]) -> Text {
  if depth == 0 { return @pick(leaves) }
  match @choices.below(10) {
    0 | 1 => "({@write_parts(depth, leaves, [" + ", " + ", " - "])})"
    2 | 3 | 4 => "(1{@write_parts(depth, leaves, [" * ", " * ", " * ", " * -", " / "])})"
    5 | 6 => "({@pick(functions)}({@write(depth - 1, leaves)}))"
    7 | 8 => "({@write(depth - 1, leaves)}^{@pick(exponents)})"
    else => "({@write(depth - 1, leaves)}^{@pick(leaves)})"
  }
}

fn Scribe.write_parts(edit self, depth: Int, leaves: [Str], signs: [Str]) -> Text {
  var parts = List<Text>()
  count = @choices.between(2, 3)
  for _ in 0..count {
    part_depth = @choices.below(depth)
    parts.push("{@pick(signs)}{@write(part_depth, leaves)}")
  }

  @shuffles.shuffle(edit parts)
  parts.join("")
}

fn Scribe.pick(edit self, options: [Str]) -> Text { options[@choices.below(options.size)] }

// The most parts that any one sum or product in the formula has.
pub fn width_of(formula: Formula) -> Int {
  max(formula.parts().size, formula.parts().map(width_of).max() else 0)
}

// Every way to type the variable. The reader is asked, so a letter that's added later is covered.
pub const variables: List<Text> = (
  List.filled_by(0x500, code => "{Char.of(u32(code)) else panic("no such character")}")
    + ["theta", "Theta"]
).filter(text => (parse(text).formula == :variable) catch _ { false })

pub fn letter_of(variable: Str) -> Char {
  if variable.char_list() is [letter] { letter } else { 'θ' }
}
