// The picked problems, laid out as the sheet of paper that they print on.
import icons { Icon }
import extra/sortable { Sortable }
import widgets/toasts
import ../typesetting/plain_text { text_of }
import ../worksheet/picks
import ../worksheet/sheet { Exercise }
import ./math { Math }

pub view Worksheet() {
  var has_answers = false
  live exercises = picks.current_sheet.exercises
  live held = picks.current_sheet.held
  live unreadable = picks.current_sheet.unreadable

  <div class="tools">
    <button class="primary" disabled={@exercises.is_empty()} on.click={Window.print()}>
      <Icon name={icons.printer}/>"Print"
    </button>
    <button disabled={@exercises.is_empty()} on.click={copy_latex(@has_answers)}>
      <Icon name={icons.clipboard}/>"Copy as LaTeX"
    </button>
    <label><input type="checkbox" checked={edit @has_answers}/>"Include the answers"</label>
    <button
      class="ghost clear"
      disabled={@exercises.is_empty() and @held == 0 and @unreadable.is_empty()}
      on.click={picks.clear()}
    >
      "Clear"
    </button>
  </div>
  if @held > 0 {
    <p class="held">
      "{@held.with_noun("problem that you added is", "problems that you added are")} held back for what’s not yet taught."
    </p>
  }
  for i, pick in @unreadable key i { <Unreadable text={pick.text}/> }
  if @exercises.is_empty() {
    <p class="empty">"There’s nothing to print yet. Find a problem, and press Add."</p>
  } else {
    <Questions exercises={@exercises}/>
    if @has_answers { <AnswerKey exercises={@exercises}/> }
  }
}

action copy_latex(has_answers: Bool) {
  skip if running

  if await Clipboard.write(picks.current_sheet.latex(has_answers)) {
    toasts.show("Copied.", kind: :success)
  } else {
    toasts.show("This browser wouldn’t copy it.", kind: :error)
  }
}

view Unreadable(text: Str) {
  <p class="held unreadable">
    <span>"I can’t read “{text}”, so it’s left off the sheet."</span>
    <button class="ghost small" aria-label="Remove {text}" on.click={picks.remove(text)}>
      "Remove"
    </button>
  </p>
}

view Questions(exercises: [Exercise]) {
  <section class="paper questions">
    <header><h2>"Differentiation practice"</h2><span class="name">"Name"</span></header>
    <p>"Differentiate each of these."</p>
    <Sortable
      items={exercises}
      id={exercise => exercise.pick.text}
      name={name_of}
      label="Problems"
      on.move={picks.reorder(value)}
    >
      view row(exercise) {
        <div class="exercise">
          <div class="formula">
            <Math formula={exercise.problem.formula} letter={exercise.pick.letter}/>
          </div>
          <button
            class="ghost icon"
            aria-label="Remove {name_of(exercise)}"
            on.click={picks.remove(exercise.pick.text)}
          >
            <Icon name={icons.x}/>
          </button>
        </div>
      }
    </Sortable>
  </section>
}

view AnswerKey(exercises: [Exercise]) {
  <section class="paper answers">
    <header><h2>"Answers"</h2></header>
    for exercise in exercises key exercise.pick.text {
      <div class="exercise">
        <div class="formula">
          <Math formula={exercise.problem.answer()} letter={exercise.pick.letter}/>
        </div>
      </div>
    }
  </section>
}

fn name_of(exercise: Exercise) -> Text {
  text_of(exercise.problem.formula, letter: exercise.pick.letter)
}
