// The spots where a missed problem can change, and what each can become.
import ../formulas/formula { Formula, Function, product_of }
import ../formulas/order { canonical }

pub type Change = number(Int) | function(Function) | coefficient(Int) | exponent(Int)

// A path gives the position of a part at each level. A spot has several if it's in a piece that
// appears several times. The mildest of its changes comes first.
pub data Spot { paths: List<List<Int>>, changes: List<Change>, is_one: Bool = false }

// `swaps` are the numbers and functions. `gains` are the terms and variables, and `whole` is the
// whole formula, unless it has a coefficient already.
pub data Spots { swaps: List<Spot>, gains: List<Spot>, whole: Spot? }

// One of the smallest pieces that hold a spot, and the spot's path within it.
data Setting { piece: Formula, path: List<Int> }

data Found { spot: Spot, settings: List<Setting> }

const small_numbers: List<Int> = [2, 3, 4, 5, 6, 7, 8, 9]
const coefficients: List<Change> = small_numbers.map(n => Change.coefficient(n))
const exponents: List<Change> = small_numbers.map(n => Change.exponent(n))

// Each of these is under one tick.
const families: List<List<Function>> = [
  [:sin, :cos],
  [:tan, :sec, :csc, :cot],
  [:arcsin, :arccos, :arctan],
]

pub fn Spots.of(formula: Formula) -> Spots {
  spots = tied(found_in(formula, [], []))
  Spots {
    swaps: spots.filter(spot => not spot.is_gain()),
    gains: spots.filter(spot => spot.is_gain()) + term_spots(formula),
    whole: front_of(formula).map(path => Spot { paths: [path], changes: coefficients }),
  }
}

pub fn Spot.is_gain(self) -> Bool { @changes[0] is :coefficient(_) | :exponent(_) }

fn found_in(
  formula: Formula,
  path: [Int],
  settings: [Setting],
  takes_coefficient: Bool = true,
) -> List<Found> {
  var found = List<Found>()
  changes = changes_to(formula, takes_coefficient)
  if not changes.is_empty() {
    found.push(Found {
      spot: Spot { paths: [path], changes, is_one: formula == :number(1) },
      settings: if formula is :call(_, _) {
        [Setting { piece: formula, path: [] }]
      } else {
        settings
      },
    })
  }

  for at, part in formula.parts() {
    if at == 0 and formula is :power(:variable, _) { continue }

    // A product has room for one coefficient, and the variables in x x would each gain one.
    is_full = formula is :product(factors)
      and (factors.any(it => it is :number(_)) or factors.count(it => it == :variable) > 1)
    found.append(
      found_in(
        part,
        path + [at],
        settings_of(formula, at, settings),
        takes_coefficient: not is_full,
      )
    )
  }

  found
}

fn changes_to(formula: Formula, takes_coefficient: Bool) -> List<Change> {
  match formula {
    :number(value) => other_numbers(value).map(n => Change.number(n))
    :call(function, _) => families
      .filter(family => family.has(function))
      .flatten()
      .filter(other => other != function)
      .map(other => Change.function(other))
    :variable if not takes_coefficient => exponents
    :variable => small_numbers.flat_map(n => [Change.coefficient(n), :exponent(n)])
    else => []
  }
}

// A large number becomes a round one of about its size, or else a small one.
fn other_numbers(value: Int) -> List<Int> {
  step = if value < 20 { 1 } else { max(5, Int(10).pow("{value}".size - 2)) }
  near = List.filled_by(13, i => (value / step + i - 6) * step).filter(n => 9 < n <= 2 * value)
  (small_numbers + near).filter(n => n != value).sorted_by(n => (n - value).abs())
}

// Any two of a sum's terms or a product's factors make a piece, so 2x is twice in 2x sin(-2x). But
// a number isn't one, even with a sign or a bar, and takes the settings that are around it.
fn settings_of(parent: Formula, at: Int, around: [Setting]) -> List<Setting> {
  if is_numeral(parent) {
    return around.map(it => Setting { piece: it.piece, path: it.path + [at] })
  }

  (:sum(parts) | :product(parts)) = parent else return [Setting { piece: parent, path: [at] }]
  (parts[..at] + parts[at + 1..])
    .map(other => if parent is :sum(_) {
      Formula.sum([parts[at], other])
    } else {
      :product([parts[at], other])
    })
    .filter(piece => not is_numeral(piece))
    .map(piece => Setting { piece, path: [0] })
}

pub fn is_numeral(formula: Formula) -> Bool {
  formula is :number(_) | :minus
    or (formula is :product(_) | :quotient(_, _) and formula.parts().all(is_numeral))
}

// Joins the spots that share a setting, so that they change alike.
fn tied(take all: List<Found>) -> List<Spot> {
  var groups = List<Found>()
  for found in take all {
    var joined = found
    for at in reverse 0..groups.size {
      if not groups[at].settings.any(it => joined.settings.has(it)) { continue }
      other = groups.remove(at)
      joined.spot.paths.extend(other.spot.paths)
      joined.spot.changes.retain(change => other.spot.changes.has(change))
      joined.settings.extend(other.settings)
    }

    groups.push(joined)
  }

  groups.map(group => group.spot)
}

// A term gains its coefficient wherever it appears, so it can't if it's also something other than a
// term, as eˣ is in eˣ/(1 + eˣ). A bare variable has a spot already.
fn term_spots(formula: Formula) -> List<Spot> {
  terms_in(formula, [])
    .group_by(((term, _)) => term)
    .filter((term, places) => term != :variable and places.size == appearances(formula, term))
    .values()
    .map(places => Spot { paths: places.map(((_, path)) => path), changes: coefficients })
}

// Each term that has no coefficient, without its sign, and the path to where one would go.
fn terms_in(formula: Formula, path: [Int]) -> List<(Formula, List<Int>)> {
  var terms = List<(Formula, List<Int>)>()
  for at, part in formula.parts() {
    if formula is :sum(_) and front_of(part) is some(front) {
      terms.push((unsigned(part), path + [at] + front))
    }

    terms.append(terms_in(part, path + [at]))
  }

  terms
}

// The path to the first factor above the bar. It's none if there's a number there.
fn front_of(formula: Formula) -> List<Int>? {
  match formula {
    :number(_) => none
    :product(factors) => {
      // In the canonical order, the sign comes first and any number next.
      at = if factors[0] == :minus { 1 } else { 0 }
      [at] + try front_of(factors[at])
    }
    :quotient(top, _) => [0] + try front_of(top)
    else => []
  }
}

fn unsigned(term: Formula) -> Formula { product_of(term.factors().filter(it => it != :minus)) }

fn appearances(formula: Formula, piece: Formula) -> Int {
  if unsigned(formula) == piece { 1 } else { formula.parts().sum(part => appearances(part, piece)) }
}

// Every part stays where it was, except that a factor which gains something moves one level down.
// So a gain has to be the last change.
pub fn Spot.apply(self, change: Change, edit formula: Formula) {
  for path in @paths { change_at(edit formula, path, change) }
}

fn change_at(edit formula: Formula, path: [Int], change: Change) {
  [at, ..] = path else {
    formula = match change {
      :number(value) => :number(value)
      :function(function) => :call(function, formula.parts()[0])
      :coefficient(value) => :product([:number(value), formula])
      :exponent(value) => :power(formula, :number(value))
    }

    return
  }

  match edit formula {
    :sum(parts) | :product(parts) => change_at(edit parts[at], path[1..], change)
    :quotient(a, b) | :power(a, b) => if at == 0 {
      change_at(edit a, path[1..], change)
    } else {
      change_at(edit b, path[1..], change)
    }
    :call(_, argument) => change_at(edit argument, path[1..], change)
    else => panic("a spot's path leads nowhere")
  }
}

// Puts a changed formula in the form that it would have if it were typed.
pub fn settled(formula: Formula) -> Formula { canonical(regrouped(formula)) }

fn regrouped(formula: Formula) -> Formula {
  changed = formula.map_parts(regrouped)
  if changed is :product(_) | :quotient(_, _) { product_of([changed]) } else { changed }
}
