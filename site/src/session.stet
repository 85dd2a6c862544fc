// The page's state: the saved maps, which one is open, and which of its skills is centered.
import storage
import ./rules/library { Library }
import ./rules/skill { Skill, SkillId }
import ./rules/skill_graph { Branch }
import ./rules/skill_map { SkillMap, WeeklyHours }
import ./samples/coding { coding }
import ./samples/cooking { cooking }
import ./samples/sewing { sewing }

live saved = storage.slot("library", Library([cooking(), coding(), sewing()]))

var open_id = ""
var center_id: SkillId = ""

pub live map = @saved.value.get_or_first(@open_id)
pub live plan = @map.plan()

// Until a skill is picked, or once it's deleted, the first goal is centered, or else any skill.
pub live center: Skill? = @map.graph.get(@center_id)
  else @map.graph.get(@map.goals.first()?.skill else "")
  else @map.graph.skills.first()

pub fn center_on(id: SkillId) { @center_id = id }

pub fn name_of(id: SkillId) -> Text { @map.graph.get(id)?.name else "" }

pub fn set_known(id: SkillId, is_known: Bool) { change_map(it => it.set_known(id, is_known)) }

pub fn set_goal(id: SkillId, is_goal: Bool) {
  change_map(it => if is_goal { it.add_goal(id) } else { it.drop_goal(id) })
}

pub fn move_goal(id: SkillId, before: SkillId?) { change_map(it => it.move_goal(id, before)) }

pub fn choose(branches: [Branch]) {
  change_map(it => for branch in branches { it.graph.choose(branch) })
}

pub fn set_weekly_hours(hours: WeeklyHours) { change_map(it => it.weekly_hours = hours) }

fn change_map(change: fn(edit SkillMap)) {
  // A skill that's centered only by default would otherwise slip away as the goals change.
  @center_id = @center?.id else ""

  var changed = copy @map
  change(edit changed)
  @saved.change(library => library.put(changed))
}
