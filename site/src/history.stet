// Undo and Redo.
import extra/undo
import ./rules/library { Library }
import ./rules/skill { SkillId }
import ./saved
import ./session

// Undo also goes back to where a change was made, so that it can be seen.
data Snapshot { library: Library, open_id: Text, center_id: SkillId }

pub var changes = undo.History<Snapshot>.new(max_steps: 100)

pub fn forget() { @changes.clear() }

// Takes the library and the open map as they were before a change. One that did nothing isn't kept.
pub fn record(take before: Library, open_id: Str) {
  if before == saved.slot.value { return }
  @changes.record(Snapshot { library: before, open_id, center_id: session.center_id })
}

pub fn undo_change() {
  var shown = snapshot()
  if @changes.undo(edit shown) { restore(shown) }
}

pub fn redo_change() {
  var shown = snapshot()
  if @changes.redo(edit shown) { restore(shown) }
}

fn snapshot() -> Snapshot {
  Snapshot { library: saved.slot.value, open_id: session.map.id, center_id: session.center_id }
}

// This does nothing if another tab has saved since this one last heard.
fn restore(shown: Snapshot) {
  heard = copy saved.slot.value
  is_restored = saved.slot.change(library => {
    if library != heard { return false }
    library.restore_maps(shown.library)
    true
  })

  if not is_restored { return }

  // A snapshot that Undo or Redo took has whichever map was open then, so look for the changed one.
  changed_id = shown.library.maps.first_where(map => not heard.maps.has(map))?.id
  session.open_map(changed_id else shown.open_id)
  session.center_on(shown.center_id)
}
