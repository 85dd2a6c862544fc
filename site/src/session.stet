// What this tab shows: which of the saved maps is open, and which of its skills is centered.
import ./rules/calendar { Calendar }
import ./rules/skill { Skill, SkillId }
import ./saved
import ./today

// This is read only once, so that each tab can have a different map open.
var open_id = Storage.get(:local, "open-map") else ""
pub var center_id: SkillId = ""

pub live maps = saved.slot.value.maps
pub live map = saved.slot.value.get_or_first(@open_id)
pub live plan = @map.plan()
pub live progress = @plan.progress
pub live weeks = Calendar.of(@map, today.date)

pub live center: Skill? = @map.graph.get(@center_id) else @map.starting_point()

// A map that stands in for a deleted one stays open, even if that one comes back.
task stay_on_map {
  restart on @map.id

  @open_id = @map.id
}

pub fn open_map(id: Str) {
  @open_id = id
  @center_id = ""
  _ = Storage.set(:local, "open-map", id)
}

pub fn center_on(id: SkillId) { @center_id = id }

// A skill that's centered only by default would otherwise slip away as the plan changes.
pub fn hold_center() { @center_id = @center?.id else "" }

pub fn name_of(id: SkillId) -> Text { @map.graph.get(id)?.name else "A deleted skill" }
