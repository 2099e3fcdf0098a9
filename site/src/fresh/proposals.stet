// Changes a missed problem in many ways, and puts the most useful first. Whether the results are
// fit to set is for fresh.stet to decide.
import random
import ../calculus/problem { layers }
import ../formulas/formula { Formula }
import ../typesetting/plain_text { text_of }
import ./spots { Spot, Spots, is_numeral, settled }

// `changed` has its parts where `before` does, and `formula` is its settled form.
pub data Proposal { before: Formula, changed: Formula, formula: Formula }

// A formula can have billions of variants, so this many are drawn. If there are no more than that,
// they're all tried.
const max_draws = 128

// The position of each spot's change in its list, or none if the spot stays as it is.
type Plan = List<Int?>

// In these, only numbers and functions have changed.
pub fn swapped(missed: Formula) -> List<Proposal> {
  // The seed is fixed, so a problem always gets the same ones.
  var rng = random.new(1)
  spots = Spots.of(missed).swaps
  best_first(
    plans(spots, max_draws, edit rng).map(plan => carried_out(plan, spots, missed)),
    missed,
  )
}

// Each of these has one gain as well, and the gains take turns.
pub fn gained(missed: Formula) -> List<Proposal> {
  Spots { swaps, gains, .. } = Spots.of(missed)
  var rng = random.new(1), made = List<(Int, Proposal)>()
  for gain in gains {
    spots = copy swaps + [gain]
    for turn, plan in plans(spots, max_draws / gains.size, edit rng) {
      made.push((turn, carried_out(plan, spots, missed)))
    }
  }

  best_first(in_turns(made), missed)
}

// These are the formulas with a coefficient in front, where they had none.
pub fn multiplied(formulas: [Formula]) -> List<Proposal> {
  var made = List<(Int, Proposal)>()
  for formula in formulas {
    whole = Spots.of(formula).whole else continue
    for turn in 0..whole.changes.size {
      made.push((turn, carried_out([turn], [copy whole], formula)))
    }
  }

  in_turns(made)
}

fn in_turns(take made: List<(Int, Proposal)>) -> List<Proposal> {
  made.sorted_by(((turn, _)) => turn).map(((_, proposal)) => proposal)
}

fn carried_out(plan: Plan, spots: [Spot], before: Formula) -> Proposal {
  var changed = copy before
  for at, spot in spots {
    if plan[at] is some(choice) { spot.apply(spot.changes[choice], edit changed) }
  }

  Proposal { before, formula: settled(changed), changed }
}

// A gain is in every plan. If there are too many plans to try, it's also tried alone, in case every
// swap spoils the problem.
fn plans(spots: [Spot], draws: Int, edit rng: random.Rng) -> List<Plan> {
  var found = Set.of(List.filled_by(draws, draw => drawn(spots, draw, edit rng)))
  found.extend(every_plan(spots, draws) else without_swaps(spots))
  found.keys()
}

fn every_plan(spots: [Spot], limit: Int) -> List<Plan>? {
  var found: List<Plan> = [[]]
  for spot in spots {
    choices = List.filled_by(spot.changes.size, i => some(i))
      + if spot.is_gain() { [] } else { [none] }
    if found.size * choices.size > limit { return none }
    found = found.flat_map(plan => choices.map(choice => plan + [choice]))
  }

  found
}

fn without_swaps(spots: [Spot]) -> List<Plan> {
  gain = spots.first_where(spot => spot.is_gain()) else return []
  List.filled_by(gain.changes.size, i => spots.map(spot => if spot.is_gain() {
    some(i)
  } else {
    none
  }))
}

// Early draws keep to mild changes. Some change most spots and some few, since the rules may allow
// only a few. Half keep their 1s, since 2/x needs a rule that 1/x doesn't.
fn drawn(spots: [Spot], draw: Int, edit rng: random.Rng) -> Plan {
  (reach, chance, keeps_ones) = (3 + draw / 4, [0.9, 0.6, 0.3][draw % 3], draw % 2 == 1)
  spots.map(spot => {
    if not spot.is_gain() and ((spot.is_one and keeps_ones) or not rng.chance(chance)) {
      return none
    }

    rng.below(min(reach, spot.changes.size))
  })
}

// With three numbers or more, the best have changed two. They also keep their signs in the same
// order when they're printed, and are no deeper.
fn best_first(take made: List<Proposal>, missed: Formula) -> List<Proposal> {
  (numerals, signs) = (numerals_in(missed), signs_in(missed))
  wanted = if number_count(missed) >= 3 { 2 } else { 0 }
  made.sorted_by(
    it => (
      -min(wanted, count_gone(numerals, numerals_in(it.formula))),
      signs.has('-') and signs_in(it.formula) != signs,
      layers(it.formula),
    )
  )
}

fn number_count(formula: Formula) -> Int {
  if formula is :number(_) { 1 } else { formula.parts().sum(number_count) }
}

// A fraction counts once.
fn numerals_in(formula: Formula) -> List<Formula> {
  if formula is :number(_) | :quotient(_, _) and is_numeral(formula) { return [formula] }
  formula.parts().flat_map(numerals_in)
}

// This goes by value and not by place, so that two numbers which changed places don't count.
fn count_gone(before: [Formula], take after: List<Formula>) -> Int {
  var gone = 0
  for numeral in before {
    if after.find(numeral) is some(at) { after.swap_remove(at) } else { gone += 1 }
  }

  gone
}

fn signs_in(formula: Formula) -> List<u8> { text_of(formula).bytes.filter(c => c is '+' | '-') }
