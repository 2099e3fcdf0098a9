// The worked answer to the problem that was typed, to go over with the student.
import ../calculus/problem { Problem, is_too_long }
import ../calculus/rules { titles }
import ../formulas/parse { Lettered }
import ../search/shortlist { is_taught }
import ../syllabus
import ./problem_card { ProblemCard }

pub view MissedProblem(typed: Lettered) {
  <section class="missed">
    <h2>"The one they missed"</h2>
    if is_too_long(typed.formula) {
      <p class="held">"It’s too long to work out here."</p>
    } else {
      <IfTaught
        key={typed.formula}
        problem={Problem(typed.formula, method: syllabus.method)}
        letter={typed.letter}
      />
    }
  </section>
}

view IfTaught(problem: Problem, letter: Char) {
  if is_taught(problem, syllabus.untaught) {
    <ProblemCard problem={problem} shown={problem.formula} letter={letter} label="✗"/>
  } else {
    missing = problem.rules.filter(rule => syllabus.untaught.has(rule))
    <p class="held">"No wonder. It needs what’s not yet taught: {titles(missing)}."</p>
  }
}
