// The problems on the worksheet, which the browser remembers.
import storage
import extra/sortable { Move }
import widgets/toasts
import ../syllabus
import ./sheet { Pick, sheet_of }

live saved = storage.slot("worksheet", List<Pick>())

pub live current_sheet = sheet_of(@saved.value, syllabus.untaught)

task report_damage {
  run while @saved.is_unreadable

  toasts.show(
    "The saved worksheet couldn’t be read, so problems may be missing from it.",
    kind: :warning,
    duration: 0s,
  )
}

pub fn has(text: Str) -> Bool { @saved.value.any(pick => pick.text == text) }

pub fn add(new_picks: [Pick]) {
  @saved.change(picks => {
    for pick in new_picks {
      if not picks.any(other => other.text == pick.text) { picks.push(pick) }
    }
  })
}

pub fn remove(text: Str) {
  @saved.change(picks => picks.retain(pick => pick.text != text))
}

pub fn reorder(move: Move<Text>) {
  @saved.change(picks => move.apply(edit picks, pick => pick.text))
}

// Undo adds the picks back, so that it doesn't lose any that were made in the meantime.
pub action clear() {
  overlap if running

  cleared = copy @saved.value
  @saved.set([])
  if await toasts.show_with_button("The worksheet was cleared.", "Undo") { add(cleared) }
}
