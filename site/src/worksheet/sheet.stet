// Turns the problems that a tutor has picked into a worksheet.
import json { Json }
import ../calculus/problem { Problem }
import ../calculus/rules { Method, Rule, method_for }
import ../formulas/formula { Formula }
import ../formulas/order { canonical }
import ../formulas/parse { Lettered, max_typed_characters, parse }
import ../formulas/tokenizer { max_typed_digits }
import ../search/shortlist { is_taught, uses_nothing_untaught }
import ../typesetting/latex { numbered_list }
import ../typesetting/plain_text { text_of }

// `text` is always written with x, so a problem is the same pick whichever letter it's shown in.
pub data Pick { text: Text, letter: Char }
Pick is Json

pub data Exercise { pick: Pick, problem: Problem }

// `held` counts the picks that need a rule that has since been marked as untaught. An `unreadable`
// one was edited by hand, or saved by a version of the page that read formulas differently.
pub data Sheet { exercises: List<Exercise>, held: Int, unreadable: List<Pick> }

// A formula can be longer when it's written out than it was when typed, since √ becomes sqrt(). So
// can a number, since .123456789 becomes a fraction over 1000000000.
const max_characters = 6 * max_typed_characters
const max_digits = max_typed_digits + 1

// This is none if the problem's text wouldn't read back as the same problem, which would be a bug
// in writing or reading it. The tutor then learns of that at once, and not from a wrong worksheet.
pub fn Pick.of(problem: Problem, letter: Char) -> Pick? {
  claim if result is some(pick) {
    pick.formula().map(canonical) == problem.formula and pick.letter == letter
  }

  pick = Pick { text: text_of(problem.formula), letter }
  if pick.formula().map(canonical) == problem.formula { pick } else { none }
}

pub fn sheet_of(picks: [Pick], untaught: [Rule]) -> Sheet {
  claim every exercise in result.exercises { uses_nothing_untaught(exercise.problem, untaught) }

  // Every pick that can be read and is taught is on the sheet, in its order, and nothing else is.
  claim result.exercises
    == picks
      .filter_map(pick => exercise_of(pick, method_for(untaught)))
      .filter(it => uses_nothing_untaught(it.problem, untaught))

  // No pick goes missing without the tutor being told.
  claim result.exercises.size + result.held + result.unreadable.size == picks.size
  claim result.unreadable == picks.filter(pick => pick.formula() is none)

  var sheet = Sheet { exercises: [], held: 0, unreadable: [] }
  for pick in picks {
    match exercise_of(pick, method_for(untaught)) {
      none => sheet.unreadable.push(pick)
      some(exercise) if is_taught(exercise.problem, untaught) => sheet.exercises.push(exercise)
      some(_) => sheet.held += 1
    }
  }

  sheet
}

fn exercise_of(pick: Pick, method: Method) -> Exercise? {
  claim result?.problem.formula == pick.formula().map(canonical)
  claim if result is some(exercise) { exercise.pick == pick and exercise.problem.method == method }

  Exercise { pick, problem: Problem(try pick.formula(), method: method) }
}

fn Pick.formula(self) -> Formula? {
  found = parse(@text, max_characters: max_characters, max_digits: max_digits) catch _ {
    return none
  }

  if found.formula.has_blank() { none } else { found.formula }
}

pub fn Exercise.question(self) -> Lettered {
  Lettered { formula: @problem.formula, letter: @pick.letter }
}

pub fn Exercise.answer(self) -> Lettered {
  Lettered { formula: @problem.answer(), letter: @pick.letter }
}

pub fn Sheet.latex(self, has_answers: Bool) -> Text {
  questions = numbered_list("Differentiate each of these.", @exercises.map(it => it.question()))
  if not has_answers { return questions }
  questions + numbered_list("Answers", @exercises.map(it => it.answer()))
}
