// Every change that a learner can make to the maps. Each hands a rule the newest saved copy, and
// can be undone.
import time { Date }
import ./history
import ./notices { Attempt }
import ./rules/branch_pick { Pick }
import ./rules/deadline { take_pace }
import ./rules/draft { SkillDraft }
import ./rules/entry_draft { EntryDraft }
import ./rules/library { Library }
import ./rules/names { MapName }
import ./rules/practice { EntryId }
import ./rules/shortcut { Shortcut, take_shortcut }
import ./rules/skill { SkillId }
import ./rules/skill_map { SkillMap, WeeklyHours }
import ./saved
import ./session
import ./today

pub fn set_known(id: SkillId, is_known: Bool) {
  before = change_map(it => {
    plan = it.plan()
    it.set_known(id, is_known)
    plan
  })

  dropped = before.steps.filter(step => step.id != id and not session.plan.has(step.id))
  if dropped.is_empty() { return }
  notices.say_no_longer_needed(dropped, before.hours - session.plan.hours)
}

pub fn set_goal(id: SkillId, is_goal: Bool) {
  change_map(it => if is_goal { it.add_goal(id) } else { it.drop_goal(id) })
}

pub fn move_goal(id: SkillId, before: SkillId?) { change_map(it => it.move_goal(id, before)) }

pub fn set_weekly_hours(hours: WeeklyHours) { change_map(it => it.weekly_hours = hours) }

pub fn set_deadline(id: SkillId, due: Date?) { change_map(it => it.set_deadline(id, due)) }

// A branch that another tab has picked already is picked again, with no message.
pub fn pick_branch(pick: Pick) { attempt_change(:branch, it => pick.make(edit it)) }

// A shortcut that another tab has taken already would save nothing now, and so is refused.
pub fn take_offer(offer: Shortcut) {
  attempt_change(:shortcut, it => take_shortcut(edit it, offer))
}

// The rule refuses a pace that's no longer the lowest that works. But if another tab has set that
// very pace, the learner has what they asked for, and isn't told that it wasn't set.
pub fn take_offered_pace(id: SkillId, hours: WeeklyHours) {
  day = copy today.date
  attempt_change(:pace, it => take_pace(edit it, id, hours, day) or it.weekly_hours == hours)
}

pub fn save_skill(entered: SkillDraft) {
  change_map(it => entered.save(edit it))
  session.center_on(entered.needed_by else entered.id)
}

pub fn delete_skill(id: SkillId) {
  notices.say_deleted(session.name_of(id))
  change_map(it => it.delete_skill(id))
}

pub fn save_entry(entered: EntryDraft) {
  today.catch_up()
  latest = copy today.date
  change_map(it => entered.log(edit it, latest))
}

pub fn remove_entry(id: EntryId) { change_map(it => it.remove_entry(id)) }

pub fn start_map(blank: SkillMap) {
  change_library(library => library.put_as_named(blank))
  session.open_map(blank.id)
}

pub fn import_map(added: SkillMap) {
  change_library(library => library.put(added))
  session.open_map(added.id)
}

pub fn rename_map(name: MapName) {
  shown = copy session.map
  change_library(
    library => library.put_as_named((library.get(shown.id) else shown).with_name(name))
  )
}

// Another tab may have deleted it already, or left it as the last map.
pub fn delete_map(deleted: SkillMap) {
  is_deleted = change_library(library => {
    count = library.maps.size
    library.delete(deleted.id)
    library.maps.size < count
  })

  if is_deleted { notices.say_deleted(deleted.name) }
}

// `change` returns whether the learner got what they pressed for. If not, they're told.
fn attempt_change(attempt: Attempt, change: pure fn(edit SkillMap) -> Bool) {
  if not change_map(change) { notices.say_refused(attempt) }
}

// Changes the open map, and returns what `change` does.
fn change_map<R: Owned, E>(change: pure fn(edit SkillMap) -> R fails E) -> R fails E {
  session.hold_center()

  // If another tab has just deleted the map, it's put back, so that this change isn't lost.
  shown = copy session.map
  change_library(library => {
    var changed = copy (library.get(shown.id) else shown)
    outcome = change(edit changed)
    library.put(changed)
    outcome
  })
}

// Changes the newest saved library, and returns what `change` does. This tab may not have heard of
// that library yet, so a change mustn't start from what the tab shows.
//
// If this were pub, Stet would prove a map's claims only for the closures that are passed today.
fn change_library<R: Owned, E>(change: pure fn(edit Library) -> R fails E) -> R fails E {
  shown_id = copy session.map.id
  (before, outcome) = saved.slot.change(library => {
    was = copy library
    (was, change(edit library))
  })

  history.record(before, shown_id)
  outcome
}
