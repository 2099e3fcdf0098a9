// The rules that the student hasn't been taught yet, which the browser remembers.
import json { Json }
import storage
import widgets/toasts
import ./calculus/rules { Rule, method_for }

data Syllabus { untaught: List<Rule> = [] }
Syllabus is Json

live saved = storage.slot("syllabus", Syllabus {}, from_text: read_syllabus)

pub live untaught = @saved.value.untaught
pub live method = method_for(@untaught)

task report_damage {
  run while @saved.is_unreadable

  toasts.show(
    "The saved rules couldn’t be read, so check which are ticked.",
    kind: :warning,
    duration: 0s,
  )
}

// The list is always saved. So if it's missing, that's damage, and doesn't mean that all is taught.
fn read_syllabus(text: Str) -> Syllabus? {
  saved_json = json.parse(text) catch _ { return none }
  if saved_json.at("untaught").value() is :list(_) { json.try_decode<Syllabus>(text) } else { none }
}

pub fn set_taught(changed: [Rule], is_taught: Bool) {
  @saved.change(it => {
    it.untaught.retain(rule => not changed.has(rule))
    if not is_taught { it.untaught.extend(changed) }
  })
}
