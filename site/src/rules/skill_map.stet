import json { Json }
import ./hours { Hours }
import ./plan { Plan }
import ./skill { Skill, SkillId }
import ./skill_graph { Branch, SkillGraph }

pub const color_count = 6

pub type LineColor = Int where 1 <= it <= color_count
pub type WeeklyHours = Int where 1 <= it <= 168, "Give a whole number of hours from 1 to 168."

// Each goal is drawn as a line of its own color, which it keeps as other goals come and go.
pub data Goal is Json { key skill: SkillId, color: LineColor }

pub table Standing | label: Str {
  known            | "Known"
  within_reach     | "Within reach"
  later            | "Not yet within reach"
}

// One subject: its skills, and where the learner is and wants to be among them.
pub type SkillMap {
  pub readonly key id: Text,
  pub name: Text,
  pub graph: SkillGraph,
  pub readonly known: Set<SkillId> = Set(),
  pub readonly goals: List<Goal> = [],
  pub weekly_hours: WeeklyHours = 4,
}
  // allow(slow-guard): A person has a handful of goals.
  claim every later in 0..@goals.size {
    every earlier in 0..later { @goals[earlier].skill != @goals[later].skill }
  }

pub SkillMap is Json

pub fn SkillMap.new(id: Str, name: Str, graph: SkillGraph = SkillGraph()) -> SkillMap {
  SkillMap { id, name, graph }
}

pub fn SkillMap.with_id(self, id: Str) -> SkillMap { SkillMap { ..self, id } }

pub fn SkillMap.goal_ids(self) -> List<SkillId> { @goals.map(goal => goal.skill) }

pub fn SkillMap.plan(self) -> Plan { Plan(@graph, @known, @goal_ids()) }

pub fn SkillMap.standing_of(self, skill: Skill) -> Standing {
  if @known.has(skill.id) { return :known }
  if skill.is_within_reach(@known) { :within_reach } else { :later }
}

// Whether this is how its need is met: by a skill that's known, or failing that by the chosen one.
pub fn SkillMap.takes(self, branch: Branch) -> Bool {
  need = @graph.get(branch.skill)?.needs.get(branch.need) else return false
  if need.is_met(@known) { @known.has(branch.option) } else { need.chosen == branch.option }
}

// The goals whose routes still have to go along this branch.
pub fn SkillMap.goals_along(self, branch: Branch, plan: Plan) -> List<Goal> {
  if @known.has(branch.option) or not @takes(branch) { return [] }
  served = plan.goals_served(branch.skill)
  @goals.filter(goal => served.has(goal.skill))
}

// The skill to center until another is picked: the plan's next fork, or failing that its end.
pub fn SkillMap.starting_point(self) -> Skill? {
  steps = @plan().steps
  fork: read Skill? =
    steps.first_where(step => step.needs.any(need => need.is_fork() and not need.is_met(@known)))
  fork else steps.last() else @graph.skills.first()
}

// A part of a week counts as a whole one.
pub fn SkillMap.weeks_for(self, hours: Hours) -> Int { hours.to_int(:up).ceil_div(@weekly_hours) }

pub fn SkillMap.set_known(edit self, id: SkillId, is_known: Bool) {
  claim every other: SkillId {
    @known.has(other) == if other == id { is_known } else { (old @known).has(other) }
  }

  // No branch or goal changes, so the lemma in knowing.stet says what happens to the plan.
  claim @graph == old @graph and @goals == old @goals

  if is_known { @known.add(id) } else { @known.swap_remove(id) }
}

// This is none for a skill that isn't a goal.
pub fn SkillMap.color_of(self, id: SkillId) -> LineColor? {
  @goals.first_where(goal => goal.skill == id)?.color
}

pub fn SkillMap.add_goal(edit self, id: SkillId) {
  if @graph.get(id) is none or @goals.any(goal => goal.skill == id) { return }
  @goals.push(Goal { skill: id, color: least_used_color(@goals) })
}

fn least_used_color(goals: [Goal]) -> LineColor {
  var best: LineColor = 1
  for color in 2..=color_count {
    if goals.count(it => it.color == color) < goals.count(it => it.color == best) { best = color }
  }

  best
}

pub fn SkillMap.drop_goal(edit self, id: SkillId) { @goals.retain(goal => goal.skill != id) }

// Puts a goal just before another, or last.
pub fn SkillMap.move_goal(edit self, id: SkillId, before: SkillId?) {
  moved = @goals.remove(@goals.find_where(goal => goal.skill == id) else return)
  @goals.insert(@goals.find_where(goal => goal.skill == before) else @goals.size, moved)
}

pub fn SkillMap.delete_skill(edit self, id: SkillId) {
  @graph = @graph.without(id)
  @set_known(id, false)
  @drop_goal(id)
}
