// The rules that the student hasn't been taught yet, which the browser remembers.
import json { Json }
import storage
import ./calculus/rules { Rule }

data Syllabus { untaught: List<Rule> = [] }
Syllabus is Json

live saved = storage.slot("syllabus", Syllabus {})

pub live untaught = @saved.value.untaught

pub fn set_taught(changed: [Rule], is_taught: Bool) {
  @saved.change(it => {
    it.untaught.retain(rule => not changed.has(rule))
    if not is_taught { it.untaught.extend(changed) }
  })
}
