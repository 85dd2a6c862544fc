// The page's state: which of the saved maps is open, and which of its skills is centered.
import time { Date }
import widgets/toasts
import ./history { change_library }
import ./rules/branch_pick { Pick }
import ./rules/calendar { Calendar }
import ./rules/deadline { take_pace }
import ./rules/draft { SkillDraft }
import ./rules/entry_draft { EntryDraft }
import ./rules/hours { show_hours }
import ./rules/names { MapName }
import ./rules/practice { EntryId }
import ./rules/shortcut { Shortcut, take_shortcut }
import ./rules/skill { Skill, SkillId }
import ./rules/skill_map { SkillMap, WeeklyHours }
import ./saved
import ./today

// This is read only once, so that each tab can have a different map open.
var open_id = Storage.get(:local, "open-map") else ""
pub var center_id: SkillId = ""

pub live maps = saved.slot.value.maps
pub live map = saved.slot.value.get_or_first(@open_id)
pub live plan = @map.plan()
pub live progress = @plan.progress
pub live weeks = Calendar.of(@map, today.date)

pub live center: Skill? = @map.graph.get(@center_id) else @map.starting_point()

// A map that stands in for a deleted one stays open, even if that one comes back.
task stay_on_map {
  restart on @map.id

  @open_id = @map.id
}

pub fn center_on(id: SkillId) { @center_id = id }

pub fn name_of(id: SkillId) -> Text { @map.graph.get(id)?.name else "A deleted skill" }

pub fn set_known(id: SkillId, is_known: Bool) {
  before = change_map(it => it.set_known(id, is_known)).plan()
  dropped = before.steps.filter(step => step.id != id and not @plan.has(step.id))
  if dropped.is_empty() { return }
  names = dropped.map(step => step.name).join(", ")
  toasts.show("That's {show_hours(before.hours - @plan.hours)} less. No longer needed: {names}.")
}

pub fn set_goal(id: SkillId, is_goal: Bool) {
  change_map(it => if is_goal { it.add_goal(id) } else { it.drop_goal(id) })
}

pub fn move_goal(id: SkillId, before: SkillId?) { change_map(it => it.move_goal(id, before)) }

pub fn choose(pick: Pick) {
  before = change_map(it => _ = pick.make(edit it))
  if pick.branch_in(before) is none {
    toasts.show("Another tab has changed this map, so that branch wasn't picked.")
  }
}

pub fn take_offer(offer: Shortcut) {
  before = change_map(it => _ = take_shortcut(edit it, offer))
  if before == @map {
    toasts.show("Another tab has changed this map, so that shortcut wasn't taken.")
  }
}

pub fn set_weekly_hours(hours: WeeklyHours) { change_map(it => it.weekly_hours = hours) }

pub fn set_deadline(id: SkillId, due: Date?) { change_map(it => it.set_deadline(id, due)) }

pub fn take_offered_pace(id: SkillId, hours: WeeklyHours) {
  day = copy today.date
  change_map(it => _ = take_pace(edit it, id, hours, day))
  if @map.weekly_hours != hours {
    toasts.show("Another tab has changed this map, so that pace wasn't set.")
  }
}

pub fn save_skill(entered: SkillDraft) {
  change_map(it => entered.save(edit it))
  center_on(entered.needed_by else entered.id)
}

pub fn delete_skill(id: SkillId) {
  toasts.show("Deleted {name_of(id)}. Undo brings it back.")
  change_map(it => it.delete_skill(id))
}

pub fn save_entry(entered: EntryDraft) {
  today.catch_up()
  latest = copy today.date
  change_map(it => entered.log(edit it, latest))
}

pub fn remove_entry(id: EntryId) { change_map(it => it.remove_entry(id)) }

pub fn open_map(id: Str) {
  @open_id = id
  @center_id = ""
  _ = Storage.set(:local, "open-map", id)
}

pub fn start_map(blank: SkillMap) {
  change_library(library => library.put_as_named(blank))
  open_map(blank.id)
}

pub fn import_map(added: SkillMap) {
  change_library(library => library.put(added))
  open_map(added.id)
}

pub fn rename_map(name: MapName) {
  shown = copy @map
  change_library(
    library => library.put_as_named((library.get(shown.id) else shown).with_name(name))
  )
}

pub fn delete_map(deleted: SkillMap) {
  before = change_library(library => library.delete(deleted.id))
  if before != saved.slot.value { toasts.show("Deleted {deleted.name}. Undo brings it back.") }
}

// Changes the open map, and returns it as it was.
fn change_map<E>(change: pure fn(edit SkillMap) fails E) -> ignorable SkillMap fails E {
  // A skill that's centered only by default would otherwise slip away as the plan changes.
  @center_id = @center?.id else ""

  // If another tab has just deleted the map, it's put back, so that this change isn't lost.
  shown = copy @map
  before = change_library(library => {
    var changed = copy (library.get(shown.id) else shown)
    change(edit changed)
    library.put(changed)
  })

  before.get(shown.id) else shown
}
