// The page's state: the saved maps, which one is open, and which of its skills is centered.
import storage
import time { Date }
import extra/undo
import widgets/toasts
import ./rules/branch_pick { Pick }
import ./rules/calendar { Calendar }
import ./rules/deadline { take_pace }
import ./rules/draft { SkillDraft }
import ./rules/entry_draft { EntryDraft }
import ./rules/hours { show_hours }
import ./rules/library { Library }
import ./rules/loading/salvage { read_library }
import ./rules/names { MapName }
import ./rules/practice { EntryId }
import ./rules/shortcut { Shortcut, take_shortcut }
import ./rules/skill { Skill, SkillId }
import ./rules/skill_map { SkillMap, WeeklyHours }
import ./samples/coding { coding }
import ./samples/cooking { cooking }
import ./samples/sewing { sewing }
import ./set_aside
import ./today

// Undo also goes back to where a change was made, so that it can be seen.
data Snapshot { library: Library, open_id: Text, center_id: SkillId }

fn samples() -> List<SkillMap> { [cooking(), coding(), sewing()] }

fn read_saved(text: Str) -> Library? { read_library(text, samples()) }

// After another tab has saved, undoing would erase its work.
live saved = storage.slot(
  "library",
  Library(samples()),
  from_text: read_saved,
  on.outside_change: @history.clear(),
)

pub var history = undo.History<Snapshot>.new(max_steps: 100)

// This is read only once, so that each tab can have a different map open.
var open_id = Storage.get(:local, "open-map") else ""
var center_id: SkillId = ""

pub live unread = Set.of(set_aside.texts + @saved.value.unread).keys()
pub live maps = @saved.value.maps
pub live map = @saved.value.get_or_first(@open_id)
pub live plan = @map.plan()
pub live progress = @plan.progress
pub live weeks = Calendar.of(@map, today.date)

pub live center: Skill? = @map.graph.get(@center_id) else @map.starting_point()

// A map that stands in for a deleted one stays open, even if that one comes back.
task stay_on_map {
  restart on @map.id

  @open_id = @map.id
}

// This doesn't wait for a save, since more damage may come first. It tries again at each change.
task set_unread_aside {
  restart on @saved.value

  set_aside.keep(@saved.value.unread)
}

pub fn discard_unread(texts: [Text]) {
  @saved.change(library => library.discard(texts))
  set_aside.discard(texts)
}

pub fn center_on(id: SkillId) { @center_id = id }

pub fn name_of(id: SkillId) -> Text { @map.graph.get(id)?.name else "A deleted skill" }

pub fn set_known(id: SkillId, is_known: Bool) {
  before = change_map(it => it.set_known(id, is_known)).plan()
  dropped = before.steps.filter(step => step.id != id and not @plan.has(step.id))
  if dropped.is_empty() { return }
  names = dropped.map(step => step.name).join(", ")
  toasts.show("That's {show_hours(before.hours - @plan.hours)} less. No longer needed: {names}.")
}

pub fn set_goal(id: SkillId, is_goal: Bool) {
  change_map(it => if is_goal { it.add_goal(id) } else { it.drop_goal(id) })
}

pub fn move_goal(id: SkillId, before: SkillId?) { change_map(it => it.move_goal(id, before)) }

pub fn choose(pick: Pick) {
  before = change_map(it => _ = pick.make(edit it))
  if pick.branch_in(before) is none {
    toasts.show("Another tab has changed this map, so that branch wasn't picked.")
  }
}

pub fn take_offer(offer: Shortcut) {
  before = change_map(it => _ = take_shortcut(edit it, offer))
  if before == @map {
    toasts.show("Another tab has changed this map, so that shortcut wasn't taken.")
  }
}

pub fn set_weekly_hours(hours: WeeklyHours) { change_map(it => it.weekly_hours = hours) }

pub fn set_deadline(id: SkillId, due: Date?) { change_map(it => it.set_deadline(id, due)) }

pub fn take_offered_pace(id: SkillId, hours: WeeklyHours) {
  day = copy today.date
  change_map(it => _ = take_pace(edit it, id, hours, day))
  if @map.weekly_hours != hours {
    toasts.show("Another tab has changed this map, so that pace wasn't set.")
  }
}

pub fn save_skill(entered: SkillDraft) {
  change_map(it => entered.save(edit it))
  center_on(entered.needed_by else entered.id)
}

pub fn delete_skill(id: SkillId) {
  toasts.show("Deleted {name_of(id)}. Undo brings it back.")
  change_map(it => it.delete_skill(id))
}

pub fn save_entry(entered: EntryDraft) {
  today.catch_up()
  latest = copy today.date
  change_map(it => entered.log(edit it, latest))
}

pub fn remove_entry(id: EntryId) { change_map(it => it.remove_entry(id)) }

pub fn open_map(id: Str) {
  @open_id = id
  @center_id = ""
  _ = Storage.set(:local, "open-map", id)
}

pub fn start_map(blank: SkillMap) {
  change_library(library => library.put_as_named(blank))
  open_map(blank.id)
}

pub fn import_map(added: SkillMap) {
  change_library(library => library.put(added))
  open_map(added.id)
}

pub fn rename_map(name: MapName) {
  shown = copy @map
  change_library(
    library => library.put_as_named((library.get(shown.id) else shown).with_name(name))
  )
}

pub fn delete_map(deleted: SkillMap) {
  before = change_library(library => library.delete(deleted.id))
  if before != @saved.value { toasts.show("Deleted {deleted.name}. Undo brings it back.") }
}

// Changes the open map, and returns it as it was.
fn change_map<E>(change: pure fn(edit SkillMap) fails E) -> ignorable SkillMap fails E {
  // A skill that's centered only by default would otherwise slip away as the plan changes.
  @center_id = @center?.id else ""

  // If another tab has just deleted the map, it's put back, so that this change isn't lost.
  shown = copy @map
  before = change_library(library => {
    var changed = copy (library.get(shown.id) else shown)
    change(edit changed)
    library.put(changed)
  })

  before.get(shown.id) else shown
}

// Changes the newest saved library, and returns it as it was. This tab may not have heard of that
// one yet, so a change mustn't start from what the tab shows.
fn change_library<E>(change: pure fn(edit Library) fails E) -> ignorable Library fails E {
  var step = snapshot()
  step.library = @saved.change(library => {
    before = copy library
    change(edit library)
    before
  })

  if step.library != @saved.value { @history.record(step) }
  step.library
}

pub fn undo_change() {
  var shown = snapshot()
  if @history.undo(edit shown) { restore(shown) }
}

pub fn redo_change() {
  var shown = snapshot()
  if @history.redo(edit shown) { restore(shown) }
}

fn snapshot() -> Snapshot {
  Snapshot { library: @saved.value, open_id: @map.id, center_id: @center_id }
}

// This does nothing if another tab has saved since this one last heard.
fn restore(shown: Snapshot) {
  heard = copy @saved.value
  is_restored = @saved.change(library => {
    if library != heard { return false }
    library.restore_maps(shown.library)
    true
  })

  if not is_restored { return }

  // A snapshot that Undo or Redo took has whichever map was open then, so look for the changed one.
  changed_id = shown.library.maps.first_where(map => not heard.maps.has(map))?.id
  open_map(changed_id else shown.open_id)
  @center_id = shown.center_id
}
