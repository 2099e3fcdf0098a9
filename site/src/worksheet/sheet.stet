// Turns the problems that a tutor has picked into a worksheet.
import json { Json }
import ../calculus/problem { Problem }
import ../calculus/rules { Rule }
import ../formulas/parse { Lettered, parse }
import ../formulas/tokens { max_typed_digits }
import ../search/shortlist { is_taught, uses_nothing_untaught }
import ../typesetting/latex { numbered_list }

// `text` is always written with x, so a problem is the same pick whichever letter it's shown in.
pub data Pick { text: Text, letter: Char }
Pick is Json

pub data Exercise { pick: Pick, problem: Problem }

// `held` counts the picks that need a rule that has since been marked as untaught.
pub data Sheet { exercises: List<Exercise>, held: Int }

// A formula can be longer when it's written out than it was when typed. So can a number, since
// .123456789 is written as a fraction over 1000000000.
const max_characters = 600
const max_digits = max_typed_digits + 1

pub fn sheet_of(picks: [Pick], untaught: [Rule]) -> Sheet {
  claim every exercise in result.exercises { uses_nothing_untaught(exercise.problem, untaught) }

  all = picks.filter_map(exercise_of)
  exercises = all.filter(exercise => is_taught(exercise.problem, untaught))
  Sheet { held: all.size - exercises.size, exercises }
}

// This is only none if what was saved has been edited by hand.
fn exercise_of(pick: Pick) -> Exercise? {
  formula = parse(
    pick.text,
    max_characters: max_characters,
    max_digits: max_digits,
  ).formula catch _ {
    return none
  }

  if formula.has_blank() { none } else { Exercise { pick, problem: Problem(formula) } }
}

pub fn Exercise.question(self) -> Lettered {
  Lettered { formula: @problem.formula, letter: @pick.letter }
}

pub fn Exercise.answer(self) -> Lettered {
  Lettered { formula: @problem.answer(), letter: @pick.letter }
}

pub fn Sheet.latex(self, has_answers: Bool) -> Text {
  questions = numbered_list("Differentiate each of these.", @exercises.map(it => it.question()))
  if not has_answers { return questions }
  questions + numbered_list("Answers", @exercises.map(it => it.answer()))
}
