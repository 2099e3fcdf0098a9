// Measures how unlike two formulas are, by counting the operations that they're built from.
import ../formulas/formula { Formula }

// How often each kind of part appears, both at all and directly inside each other kind.
pub type Profile { counts: Map<(Text, Text), Int> = Map() }

pub fn Profile.of(formula: Formula) -> Profile {
  var profile = Profile {}
  profile.count(formula)
  profile
}

// Lacking something that's wanted counts for more than having something extra.
pub fn Profile.distance_to(self, wanted: Profile) -> Int {
  2 * wanted.excess_over(self) + @excess_over(wanted)
}

fn Profile.excess_over(self, other: Profile) -> Int {
  @counts.map((feature, count) => max(0, count - (other.counts.get(feature) else 0))).sum()
}

fn Profile.count(edit self, formula: Formula) {
  @counts.get_or_insert(("", kind_of(formula)), 0) += 1
  for part in formula.parts() {
    @counts.get_or_insert((kind_of(formula), kind_of(part)), 0) += 1
    @count(part)
  }
}

fn kind_of(formula: Formula) -> Text {
  match formula {
    :number(_) | :pi | :blank(:constant) => "number"
    :e => "e"
    :variable => "variable"
    :minus => "minus"
    :sum(_) => "sum"
    :product(_) => "product"
    :quotient(_, _) => "quotient"
    :power(_, _) => "power"
    :call(function, _) => function.name
    else => "other"
  }
}
