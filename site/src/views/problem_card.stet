// One problem, with the rules that it needs.
import ../calculus/problem { Problem }
import ../formulas/formula { Formula }
import ../typesetting/plain_text { text_of }
import ./math { Math }

// `shown` is the problem's formula, perhaps with a match marked in it.
pub view ProblemCard(problem: Problem, shown: Formula, letter: Char, label: Str) {
  <article class="problem">
    <h3 class="sr-only">{text_of(problem.formula, letter: letter)}</h3>
    <span class="label">{label}</span>
    <div class="question"><Math formula={shown} letter={letter}/></div>
    <ul class="needs" aria-label="What it needs">
      for rule in problem.rules { <li class="rule">{rule.title}</li> }
      <li class="depth">"Depth {problem.depth}"</li>
    </ul>
  </article>
}
