// What the toasts say.
import widgets/toasts
import ./rules/hours { Hours, show_hours }
import ./rules/skill { Skill }

// A press that depends on what the page showed, and so may come too late.
pub table Attempt | refusal: Str {
  branch          | "that branch wasn't picked"
  shortcut        | "that shortcut wasn't taken"
  pace            | "that pace wasn't set"
}

pub fn say_refused(attempt: Attempt) {
  toasts.show("Another tab has changed this map, so {attempt.refusal}.")
}

pub fn say_no_longer_needed(steps: [Skill], hours_saved: Hours) {
  names = steps.map(step => step.name).join(", ")
  toasts.show("That's {show_hours(hours_saved)} less. No longer needed: {names}.")
}

pub fn say_deleted(name: Str) { toasts.show("Deleted {name}. Undo brings it back.") }
