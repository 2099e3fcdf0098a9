// A derivative worked out line by line, with the rules beside each line.
import ../calculus/problem { Line, Problem }
import ../calculus/rules { titles }
import ../formulas/arrange { arranged }
import ../typesetting/layout { lay_out }
import ../typesetting/plain_text { spelled }
import ./math { Math }

pub view WorkedAnswer(problem: Problem, letter: Char) {
  <ol class="working" aria-label="Worked answer">
    <li><div class="line"><Math formula={:derivative(problem.formula)} letter={letter}/></div></li>
    for i, line in lines_of(problem) key i {
      <li>
        <div class="line">
          <span class="equals">"="</span>
          <Math formula={line.formula} letter={letter} keeps_order={true}/>
        </div>
        <small>
          if line.rules.is_empty() { "Algebra" } else { {titles(line.rules)} }
        </small>
      </li>
    }
  </ol>
}

// The tidied answer gets a line of its own, unless it would look the same as the last.
fn lines_of(problem: Problem) -> List<Line> {
  answer = arranged(problem.answer())
  last = problem.working[problem.working.size - 1].formula
  if spelled(lay_out(last, 'x')) == spelled(lay_out(answer, 'x')) { return problem.working }
  problem.working + [Line { formula: answer, rules: [] }]
}
