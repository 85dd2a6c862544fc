import json { Json }
import time { Date }
import ./loading/fields { has_only_known_fields }
import ./names { MapName, differ_only_in_names, have_own_names, is_blank, mend_names }
import ./plan { Plan }
import ./practice { Entry, EntryId, Progress }
import ./skill { Skill, SkillId }
import ./skill_graph { Branch, SkillGraph, has_skill, only_takes }

part loading/saved_map

pub const color_count = 6

pub type LineColor = Int where 1 <= it <= color_count
pub type WeeklyHours = Int where 1 <= it <= 168, "Give a whole number of hours from 1 to 168."

// Each goal is drawn as a line of its own color, which it keeps as other goals come and go.
pub data Goal is Json { key skill: SkillId, color: LineColor, deadline: Date? = none }

pub table Standing | label: Str {
  known            | "Known"
  within_reach     | "Within reach"
  later            | "Not yet within reach"
}

// One subject: its skills, and where the learner is and wants to be among them.
pub type SkillMap {
  pub readonly key id: Text,
  pub name: MapName,
  pub readonly graph: SkillGraph,
  pub readonly known: Set<SkillId> = Set(),
  pub readonly goals: List<Goal> = [],
  pub weekly_hours: WeeklyHours = 4,
  pub readonly practice: Map<EntryId, Entry> = Map(),
}
  claim every later in 0..@goals.size {
    every earlier in 0..later { @goals[earlier].skill != @goals[later].skill }
  }
  claim every goal in @goals { has_skill(@graph.skills, goal.skill) }
  claim have_own_names(@graph.skills)
  claim every _, entry in @practice { has_skill(@graph.skills, entry.skill) }

// Any blank or repeated names in the graph are mended.
pub fn SkillMap.new(id: Str, name: MapName, take graph: SkillGraph = SkillGraph()) -> SkillMap {
  mend_names(edit graph)
  SkillMap { id, name, graph }
}

pub fn SkillMap.with_id(self, id: Str) -> SkillMap { SkillMap { ..self, id } }

pub fn SkillMap.with_name(self, name: MapName) -> SkillMap { SkillMap { ..self, name } }

pub spec fn SkillMap.at_pace(self, weekly_hours: WeeklyHours) -> SkillMap {
  SkillMap { ..self, weekly_hours }
}

pub fn SkillMap.goal_ids(self) -> List<SkillId> { @goals.map(goal => goal.skill) }

pub fn SkillMap.progress(self) -> Progress { Progress(@practice.values()) }

pub fn SkillMap.plan(self) -> Plan {
  Plan(@graph, @known, @goal_ids()).with_started_first(@progress())
}

pub fn SkillMap.standing_of(self, skill: Skill) -> Standing {
  claim (result is :known) == @known.has(skill.id)
  claim (result is :within_reach) == skill.is_within_reach(@known)

  if @known.has(skill.id) { return :known }
  if skill.is_within_reach(@known) { :within_reach } else { :later }
}

// Whether this is how its need is met: by a skill that's known, or failing that by the chosen one.
pub fn SkillMap.takes(self, branch: Branch) -> Bool {
  need = @graph.get(branch.skill)?.needs.get(branch.need) else return false
  if need.is_met(@known) { @known.has(branch.option) } else { need.chosen == branch.option }
}

// The goals whose routes still have to go along this branch.
pub fn SkillMap.goals_along(self, branch: Branch, plan: Plan) -> List<Goal> {
  if @known.has(branch.option) or not @takes(branch) { return [] }
  served = plan.goals_served(branch.skill)
  @goals.filter(goal => served.has(goal.skill))
}

// The skill to center until another is picked: the plan's next fork, or failing that its end.
pub fn SkillMap.starting_point(self) -> Skill? {
  steps = @plan().steps
  fork: read Skill? =
    steps.first_where(step => step.needs.any(need => need.is_fork() and not need.is_met(@known)))
  fork else steps.last() else @graph.skills.first()
}

pub fn SkillMap.set_known(edit self, id: SkillId, is_known: Bool) {
  claim every other: SkillId {
    @known.has(other) == if other == id { is_known } else { (old @known).has(other) }
  }

  // No branch or goal changes, so lemmas/known_skills.stet says what happens to the plan.
  claim identical(self, SkillMap { ..old self, known: @known })

  if is_known { @known.add(id) } else { @known.swap_remove(id) }
}

// This is none for a skill that isn't a goal.
pub fn SkillMap.color_of(self, id: SkillId) -> LineColor? {
  @goals.first_where(goal => goal.skill == id)?.color
}

// A new goal goes last. One that's a goal already, or isn't on the map, changes nothing.
pub fn SkillMap.add_goal(edit self, id: SkillId) {
  spec before = old @goals
  spec is_new = has_skill(old @graph.skills, id) and every goal in before { goal.skill != id }

  claim identical(self, SkillMap { ..old self, goals: @goals })
  claim @goals.size == before.size + if is_new { 1 } else { 0 }
  claim @goals[..before.size] == before
  claim if is_new {
    @goals[before.size].skill == id and @goals[before.size].deadline is none
  }

  if @graph.get(id) is none or @goals.any(goal => goal.skill == id) { return }
  @goals.push(Goal { skill: id, color: least_used_color(@goals) })
}

fn least_used_color(goals: [Goal]) -> LineColor {
  var best: LineColor = 1
  for color in 2..=color_count {
    if goals.count(it => it.color == color) < goals.count(it => it.color == best) { best = color }
  }

  best
}

pub fn SkillMap.drop_goal(edit self, id: SkillId) {
  claim identical(self, SkillMap { ..old self, goals: @goals })
  claim @goals == (old @goals).filter(goal => goal.skill != id)

  @goals.retain(goal => goal.skill != id)
}

// A skill that isn't a goal changes nothing.
pub fn SkillMap.set_deadline(edit self, id: SkillId, deadline: Date?) {
  claim identical(self, SkillMap { ..old self, goals: @goals })
  claim @goals.size == (old @goals).size
  claim every at, goal in old @goals {
    @goals[at] == if goal.skill == id { Goal { ..goal, deadline } } else { goal }
  }

  at = @goals.find_where(goal => goal.skill == id) else return
  @goals[at].deadline = deadline
}

pub fn SkillMap.deadline_of(self, id: SkillId) -> Date? {
  @goals.first_where(goal => goal.skill == id)?.deadline
}

// Puts a goal just before another, or last.
pub fn SkillMap.move_goal(edit self, id: SkillId, before: SkillId?) {
  claim identical(self, SkillMap { ..old self, goals: @goals })
  claim is_permutation(@goals, old @goals)
  claim @goals.filter(goal => goal.skill != id) == (old @goals).filter(goal => goal.skill != id)
  claim every at, goal in @goals {
    if goal.skill == id and before != id and any other in @goals { other.skill == before } {
      @goals.get(at + 1)?.skill == before
    }
  }

  claim every at, goal in @goals {
    if goal.skill == id and before is none { at == @goals.size - 1 }
  }

  moved = @goals.remove(@goals.find_where(goal => goal.skill == id) else return)
  spec others = @goals
  prove others.filter(goal => goal.skill != id) == (old @goals).filter(goal => goal.skill != id)
  @goals.insert(@goals.find_where(goal => goal.skill == before) else @goals.size, moved)
  prove @goals.filter(goal => goal.skill != id) == others.filter(goal => goal.skill != id)
}

pub fn SkillMap.choose(edit self, branches: [Branch]) {
  claim identical(self, SkillMap { ..old self, graph: @graph })
  claim only_takes(branches, old @graph.skills, @graph.skills)

  for at, branch in branches {
    invariant only_takes(branches[..at], old @graph.skills, @graph.skills)

    @graph.choose(branch)
  }
}

// Takes the graph that an edit has made.
pub fn SkillMap.set_graph(edit self, take graph: SkillGraph) {
  proved require have_own_names(graph.skills)
  proved require every skill in @graph.skills { has_skill(graph.skills, skill.id) }
  claim identical(self, SkillMap { ..old self, graph: old graph })

  @graph = graph
}

pub fn SkillMap.delete_skill(edit self, id: SkillId) {
  claim identical(self, SkillMap {
    ..old self,
    graph: @graph,
    known: @known,
    goals: @goals,
    practice: @practice,
  })

  claim @graph == (old @graph).without(id)
  claim @goals == (old @goals).filter(goal => goal.skill != id)
  claim every other: SkillId {
    @known.has(other) == (other != id and (old @known).has(other))
  }

  claim every entry_id: EntryId {
    was = (old @practice).get(entry_id)
    @practice.get(entry_id) == if was?.skill == id { none } else { was }
  }

  @set_known(id, false)
  @drop_goal(id)
  @practice.retain((_, entry) => entry.skill != id)
  @graph = @graph.without(id)
}

pub fn SkillMap.add_entry(edit self, id: EntryId, entry: Entry) {
  require has_skill(@graph.skills, entry.skill) and not @practice.has(id)
  claim identical(self, SkillMap { ..old self, practice: @practice })
  claim @practice.get(id) == entry and @practice.values() == (old @practice).values() + [entry]

  @practice[id] = entry
}

// An entry that has gone already changes nothing.
pub fn SkillMap.remove_entry(edit self, id: EntryId) {
  claim identical(self, SkillMap { ..old self, practice: @practice })
  claim every other: EntryId {
    @practice.get(other) == if other == id { none } else { (old @practice).get(other) }
  }

  @practice.retain((other, _) => other != id)
}

// A skill's entries, with the latest date first, and within a day the last to be logged.
pub fn SkillMap.entries_of(self, skill: SkillId) -> List<(EntryId, Entry)> {
  var found = List<(EntryId, Entry)>()
  for id, entry in @practice {
    if entry.skill == skill { found.push((id, entry)) }
  }

  found.reversed().sorted_by(((_, entry)) => -entry.date.day_number())
}
