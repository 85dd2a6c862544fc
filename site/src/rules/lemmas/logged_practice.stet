// What entries and deadlines do to the plan.
import ../plan { Plan, only_moves_started, reaches_goals, wastes_nothing }
import ../practice { Entry, Progress, units_logged }
import ../route { is_in_order }
import ../skill { Skill, SkillId }
import ../skill_graph { has_skill }
import ../skill_map { SkillMap }

pub proof fn hours_left_are_hours_less_entries(map: SkillMap, skill: Skill) {
  claim map.plan().progress.hours_left(skill).units
    == max(skill.hours.units - units_logged(map.practice.values(), skill.id), 0)
}

pub proof fn any_entry_starts_a_skill(map: SkillMap, id: SkillId) {
  claim map.plan().progress.is_started(id)
    == any entry in map.practice.values() { entry.skill == id }
}

// The two may have any entries, deadlines and weekly hours.
pub spec fn aim_alike(a: SkillMap, b: SkillMap) -> Bool {
  identical(a.graph, b.graph)
    and identical(a.known, b.known)
    and a.goals.map(goal => goal.skill) == b.goals.map(goal => goal.skill)
}

pub proof fn entries_and_deadlines_change_no_step(a: SkillMap, b: SkillMap) {
  require aim_alike(a, b)

  claim is_permutation(a.plan().steps, b.plan().steps) and a.plan().routes == b.plan().routes

  // Only which skills are started can change the order. The hours and dates of their entries can't,
  // and nor can deadlines.
  claim if every id: SkillId {
    a.plan().progress.is_started(id) == b.plan().progress.is_started(id)
  } {
    a.plan().steps == b.plan().steps
  }

  if a.plan() returns first
      and b.plan() returns second
      and Plan(a.graph, a.known, a.goal_ids()) returns bare {
    starts_the_same_skills(bare.steps, first.progress, second.progress)
  }
}

proof fn starts_the_same_skills(steps: [Skill], a: Progress, b: Progress) {
  claim if every id: SkillId { a.is_started(id) == b.is_started(id) } {
    identical(a.started_among(steps), b.started_among(steps))
  }

  if every id: SkillId { a.is_started(id) == b.is_started(id) } {
    filter_same(steps.map(step => step.id), id => a.is_started(id), id => b.is_started(id))
  }
}

pub proof fn started_steps_come_forward(map: SkillMap) {
  spec plan = map.plan()
  spec unpracticed = Plan(map.graph, map.known, map.goal_ids()).steps

  claim is_permutation(plan.steps, unpracticed) and identical(plan.known, map.known)
  claim only_moves_started(unpracticed, plan.steps, plan.progress) and plan.has_started_first()
  claim if every step in unpracticed { not plan.progress.is_started(step.id) } {
    plan.steps == unpracticed
  }

  if map.plan() returns found and Plan(map.graph, map.known, map.goal_ids()) returns bare {
    nothing_moves_unless_started(bare.steps, found.steps, found.progress)
  }
}

proof fn nothing_moves_unless_started(before: [Skill], after: [Skill], progress: Progress) {
  claim if only_moves_started(before, after, progress)
      and every step in before { not progress.is_started(step.id) } {
    after == before
  }

  if only_moves_started(before, after, progress)
      and every step in before { not progress.is_started(step.id) } {
    filter_none(before, step => progress.is_started(step.id))
  }
}

// Whatever has been started, nobody comes to a step that they aren't ready for, or misses one.
pub proof fn practice_keeps_the_plan_sound(map: SkillMap) {
  spec steps = map.plan().steps

  claim is_in_order(steps, map.known)
  claim every at in 0..steps.size {
    every need in steps[at].needs {
      any option in need.options { map.known.has(option) or has_skill(steps[..at], option) }
    }
  }

  claim reaches_goals(steps, map.graph, map.known, map.goal_ids())
  claim wastes_nothing(steps, map.graph, map.known, map.goal_ids())
}

pub proof fn practice_lowers_only_its_own_skill(before: SkillMap, after: SkillMap, entry: Entry) {
  require aim_alike(before, after) and after.practice.values() == before.practice.values() + [entry]

  spec was = before.plan()
  spec now = after.plan()

  claim every skill: Skill {
    left = was.progress.hours_left(skill).units
    now.progress.hours_left(skill).units
      == if skill.id == entry.skill { max(left - entry.hours.units, 0) } else { left }
  }

  // It comes off the total once, however many goals share the skill.
  claim was.has(entry.skill) or now.hours == was.hours
  claim every step in was.steps {
    if step.id == entry.skill {
      now.hours.units
        == was.hours.units - min(entry.hours.units, was.progress.hours_left(step).units)
    }
  }

  if before.plan() returns first and after.plan() returns second {
    prove is_permutation(first.steps, second.steps)
    permutation_sum(first.steps, second.steps, step => second.progress.hours_left(step).units)
    prove every skill: Skill {
      left = first.progress.hours_left(skill).units
      second.progress.hours_left(skill).units
        == if skill.id == entry.skill { max(left - entry.hours.units, 0) } else { left }
    }

    total_falls_once(first, second.progress, entry.skill)
  }
}

proof fn total_falls_once(plan: Plan, now: Progress, id: SkillId) {
  require every skill: Skill {
    skill.id == id or now.hours_left(skill).units == plan.progress.hours_left(skill).units
  }

  spec total = plan.steps.sum(step => now.hours_left(step).units)

  claim plan.has(id) or total == plan.hours.units
  claim every step in plan.steps {
    if step.id == id {
      total == plan.hours.units - plan.progress.hours_left(step).units + now.hours_left(step).units
    }
  }
}
