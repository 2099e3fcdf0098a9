// One problem, with the rules that it needs and its answer hidden.
import icons { Icon }
import ../calculus/problem { Problem }
import ../formulas/formula { Formula }
import ../typesetting/plain_text { text_of }
import ../worksheet/picks
import ../worksheet/sheet { Pick }
import ./math { Math }
import ./worked_answer { WorkedAnswer }

// `shown` is the problem's formula, perhaps with a match marked in it.
pub view ProblemCard(problem: Problem, shown: Formula, letter: Char, label: Str) {
  var shows_answer = false
  live name = text_of(problem.formula, letter: letter)

  <article class="problem">
    <h3 class="sr-only">{@name}</h3>
    <span class="label">{label}</span>
    <div class="question"><Math formula={shown} letter={letter}/></div>
    <div class="actions">
      <button
        class="ghost small"
        aria-label="Answer to {@name}"
        aria-expanded={@shows_answer}
        on.click={@shows_answer = not @shows_answer}
      >
        <Icon name={if @shows_answer { icons.eye_off } else { icons.eye }}/>
        "Answer"
      </button>
      if Pick.of(problem, letter) is some(pick) {
        <AddButton pick={pick} name={@name}/>
      } else {
        <small>"This one can’t be saved."</small>
      }
    </div>
    <ul class="needs" aria-label="What it needs">
      for rule in problem.rules { <li class="rule">{rule.title}</li> }
      <li class="depth">"Depth {problem.depth}"</li>
    </ul>
    if @shows_answer { <WorkedAnswer problem={problem} letter={letter}/> }
  </article>
}

view AddButton(pick: Pick, name: Str) {
  live is_added = picks.has(pick.text)
  live word = if @is_added { "Added" } else { "Add" }

  <button
    class="small add"
    class.primary={@is_added}
    aria-label="{@word} {name}"
    on.click={if @is_added { picks.remove(pick.text) } else { picks.add([pick]) }}
  >
    <Icon name={if @is_added { icons.check } else { icons.plus }}/>
    {@word}
  </button>
}
