// What marking a skill as known does to the plan.
import ../plan { Plan, reaches_goals, wastes_nothing }
import ../route { is_in_order, waits_for }
import ../skill { Skill, SkillId }
import ../skill_graph { SkillGraph }

// `more` is what's known after one or several skills have been marked.
pub proof fn knowing_removes_what_was_only_for_it(
  graph: SkillGraph,
  known: Set<SkillId>,
  more: Set<SkillId>,
  goals: List<SkillId>,
) {
  require every id in known { more.has(id) }

  spec before = Plan(graph, known, goals).steps
  spec after = Plan(graph, more, goals).steps

  // Knowing more never adds a step.
  claim every step in after { before.has(step) }

  // A step stays exactly if it's still unknown, and a goal or a step that stays has a use for it.
  claim every step in before {
    after.has(step)
      == (not more.has(step.id)
        and (goals.has(step.id) or any other in after { waits_for(other, step.id, more) }))
  }

  adds_no_step_from(graph, known, more, goals, before, after, 0)
}

// This goes by induction from the end of the graph, since whatever waits for a step comes later.
pub proof fn adds_no_step_from(
  graph: SkillGraph,
  known: Set<SkillId>,
  more: Set<SkillId>,
  goals: [SkillId],
  before: [Skill],
  after: [Skill],
  from: Int,
) {
  require 0 <= from <= graph.skills.size
  require every id in known { more.has(id) }
  require is_in_order(before, known) and reaches_goals(before, graph, known, goals)
  require wastes_nothing(before, graph, known, goals) and wastes_nothing(after, graph, more, goals)
  decreases graph.skills.size - from
  claim every at in from..graph.skills.size {
    if after.has(graph.skills[at]) { before.has(graph.skills[at]) }
  }

  if from < graph.skills.size {
    adds_no_step_from(graph, known, more, goals, before, after, from + 1)
  }
}
