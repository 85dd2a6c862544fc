import ./skill { Skill, SkillId }
import ./skill_graph { SkillGraph, are_distinct }

// Whether `skill` has a need that nothing known meets, and whose chosen branch is `id`.
pub spec fn waits_for(skill: Skill, id: SkillId, known: Set<SkillId>) -> Bool {
  any need in skill.needs { need.chosen == id and not need.is_met(known) }
}

// Each of the skill's needs has an option that's known, or else its chosen one comes earlier.
pub spec fn is_prepared(earlier: [Skill], skill: Skill, known: Set<SkillId>) -> Bool {
  every need in skill.needs {
    need.is_met(known) or any other in earlier { other.id == need.chosen }
  }
}

pub spec fn is_in_order(steps: [Skill], known: Set<SkillId>) -> Bool {
  every at in 0..steps.size { is_prepared(steps[..at], steps[at], known) }
}

// What's left to learn on the way to one goal, in an order in which it can be learned.
pub fn route_to(graph: SkillGraph, known: Set<SkillId>, goal: SkillId) -> List<Skill> {
  claim is_in_order(result, known) and are_distinct(result)
  claim every step in result { graph.skills.has(step) and not known.has(step.id) }
  claim every step in result {
    step.id == goal or any other in result { waits_for(other, step.id, known) }
  }

  claim every skill in graph.skills {
    if skill.id == goal and not known.has(goal) { result.has(skill) }
  }

  wanted = find_wanted(graph, known, goal)
  graph.skills.filter(skill => wanted.has(skill.id))
}

// A skill comes after all that it needs, so a single walk back through the graph finds them all.
fn find_wanted(graph: SkillGraph, known: Set<SkillId>, goal: SkillId) -> Set<SkillId> {
  claim known.has(goal) or result.has(goal)
  claim is_closed(graph.skills, 0, known, result)
  claim is_justified(graph.skills, known, goal, result)

  var wanted = Set<SkillId>()
  if not known.has(goal) { wanted.add(goal) }
  for at, skill in reverse graph.skills {
    invariant known.has(goal) or wanted.has(goal)
    invariant is_closed(graph.skills, at, known, wanted)
    invariant is_justified(graph.skills, known, goal, wanted)

    if wanted.has(skill.id) { add_awaited(edit wanted, skill, known) }
  }

  wanted
}

fn add_awaited(edit wanted: Set<SkillId>, skill: Skill, known: Set<SkillId>) {
  claim every id: SkillId {
    wanted.has(id) == ((old wanted).has(id) or waits_for(skill, id, known))
  }

  for need in skill.needs {
    if not need.is_met(known) { wanted.add(need.chosen) }
  }
}

// From position `from` on, all that a wanted skill waits for is wanted too.
spec fn is_closed(skills: [Skill], from: Int, known: Set<SkillId>, wanted: Set<SkillId>) -> Bool {
  every at in 0..skills.size {
    if at >= from and wanted.has(skills[at].id) {
      every need in skills[at].needs { need.is_met(known) or wanted.has(need.chosen) }
    }
  }
}

// Nothing is wanted but the goal and what another wanted skill waits for.
spec fn is_justified(
  skills: [Skill],
  known: Set<SkillId>,
  goal: SkillId,
  wanted: Set<SkillId>,
) -> Bool {
  every id in wanted {
    not known.has(id)
      and (id == goal
        or any skill in skills { wanted.has(skill.id) and waits_for(skill, id, known) })
  }
}
