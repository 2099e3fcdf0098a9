// Tells by arithmetic whether a formula has a graph that isn't flat, and whether two answers
// differ.
import ../formulas/formula { Formula, Function, negative_of }

// The exact value is somewhere between these, however the arithmetic was rounded.
data Bounds { low: F64, high: F64 }

// This is far more than one operation's rounding error.
const blur = 1e-13

// These are close together where a textbook's domains begin and end.
const sizes: List<F64> = List.filled_by(15, i => 0.83 * F64(1.25).powi(i))
  + List.filled_by(9, i => 0.83 / F64(1.25).powi(i + 1))
  + [0.061, 0.023, 0.0037, 0.00041, 37.0, 130.0, 1700.0, 290000.0]

const points: List<F64> = sizes.flat_map(size => [size, -size])

// Whether the formula has real values on some interval, and rises or falls there. It's false if
// that can't be told. A jump doesn't count, so arctan(x) + arctan(1/x) is flat.
pub fn surely_varies(formula: Formula) -> Bool { points.any(x => slopes_at(formula, x) else false) }

pub data Solved { formula: Formula, answer: Formula }

// Whether the answers differ in value, however they're written. It's false if that can't be told.
// A point where only one has a value doesn't count, so 2/(x ln(x²)) is the same as 1/(x ln(x)).
pub fn surely_differ(a: Solved, b: Solved) -> Bool {
  var were_compared = false
  for x in points {
    first = bounds_at(a.answer, x) else continue
    second = bounds_at(b.answer, x) else continue
    if first.high < second.low or second.high < first.low { return true }
    were_compared = true
  }

  if were_compared { return false }

  // Either an answer holds a zero in disguise, or the two graphs lie over different intervals.
  surely_varies(:sum([a.formula, negative_of(b.formula)]))
    or points.all(x => bounds_at(a.formula, x) is none or bounds_at(b.formula, x) is none)
}

fn slopes_at(formula: Formula, x: F64) -> Bool? {
  step = 1e-5 * min(1.0, x.abs())
  left = try bounds_at(formula, x - step)
  middle = try bounds_at(formula, x)
  right = try bounds_at(formula, x + step)
  (left.high < middle.low and middle.high < right.low)
    or (left.low > middle.high and middle.low > right.high)
}

// This is none if some part has no real value at x, or has one that's lost in the rounding.
fn bounds_at(formula: Formula, x: F64) -> Bounds? {
  match formula {
    // Whole numbers are exact, since a negative base can have no other exponent.
    :number(value) => exactly(F64(value))
    :product([:minus, :number(value)]) => exactly(-F64(value))
    :minus => exactly(-1.0)
    :pi => around([3.141592653589793])
    :e => around([2.718281828459045])
    :variable => around([x])
    :sum(terms) => combined(terms, x, (a, b) => a + b)
    :product(factors) => combined(factors, x, (a, b) => a * b)
    :quotient(_, _) => combined(formula.parts(), x, (a, b) => a / b)
    :power(_, _) => combined(formula.parts(), x, (a, b) => a.pow(b))
    :call(function, argument) => {
      inside = try bounds_at(argument, x)
      around([applied(function, inside.low), applied(function, inside.high)])
    }
    else => panic("a blank or a mark has no value")
  }
}

fn exactly(value: F64) -> Bounds { Bounds { low: value, high: value } }

fn combined(parts: [Formula], x: F64, operation: fn(F64, F64) -> F64) -> Bounds? {
  var total = try bounds_at(parts[0], x)
  for part in parts[1..] {
    next = try bounds_at(part, x)
    total = try around([
      operation(total.low, next.low),
      operation(total.low, next.high),
      operation(total.high, next.low),
      operation(total.high, next.high),
    ])
  }

  total
}

// The values are what one operation gave at the ends of its inputs' bounds. They have to agree, so
// a zero in disguise, such as sin²(x) + cos²(x) - 1, gives none.
fn around(values: [F64]) -> Bounds? {
  var low = values[0], high = values[0]
  for value in values {
    if not (1e-100 < value.abs() < 1e100) { return none }
    low = min(low, value)
    high = max(high, value)
  }

  if high - low > 1e-3 * low.abs() { return none }
  Bounds { low: low - blur * low.abs(), high: high + blur * high.abs() }
}

fn applied(function: Function, u: F64) -> F64 {
  match function {
    :sin => u.sin()
    :cos => u.cos()
    :tan => u.tan()
    :sec => 1.0 / u.cos()
    :csc => 1.0 / u.sin()
    :cot => 1.0 / u.tan()
    :arcsin => u.asin()
    :arccos => u.acos()
    :arctan => u.atan()
    :ln => u.ln()
    :sqrt => u.sqrt()
    :trig => panic("a blank has no value")
  }
}
