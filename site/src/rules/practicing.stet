// What entries and deadlines do to the plan. These are all lemmas.
import ./practice { Entry, units_logged }
import ./skill { Skill, SkillId }
import ./skill_map { SkillMap }

pub proof fn hours_left_are_hours_less_entries(map: SkillMap, skill: Skill) {
  claim map.plan().progress.hours_left(skill).units
    == max(skill.hours.units - units_logged(map.practice.values(), skill.id), 0)
}

pub spec fn has_entry(map: SkillMap, id: SkillId) -> Bool {
  any entry in map.practice.values() { entry.skill == id }
}

// The two may have any entries, deadlines and weekly hours.
pub spec fn aim_alike(a: SkillMap, b: SkillMap) -> Bool {
  identical(a.graph, b.graph)
    and identical(a.known, b.known)
    and a.goals.map(goal => goal.skill) == b.goals.map(goal => goal.skill)
}

pub proof fn entries_and_deadlines_change_no_step(a: SkillMap, b: SkillMap) {
  require aim_alike(a, b)

  claim is_permutation(a.plan().steps, b.plan().steps) and a.plan().routes == b.plan().routes

  // Only which skills have entries can change the order. Their hours and dates can't, and nor can
  // deadlines.
  claim if every id: SkillId { has_entry(a, id) == has_entry(b, id) } {
    a.plan().steps == b.plan().steps
  }
}

pub proof fn practice_lowers_only_its_own_skill(before: SkillMap, after: SkillMap, entry: Entry) {
  require aim_alike(before, after) and after.practice.values() == before.practice.values() + [entry]

  spec was = before.plan()
  spec now = after.plan()

  claim every skill: Skill {
    left = was.progress.hours_left(skill).units
    now.progress.hours_left(skill).units
      == if skill.id == entry.skill { max(left - entry.hours.units, 0) } else { left }
  }

  // It comes off the total once, however many goals share the skill.
  claim was.has(entry.skill) or now.hours == was.hours
  claim every step in was.steps {
    if step.id == entry.skill {
      now.hours.units
        == was.hours.units - min(entry.hours.units, was.progress.hours_left(step).units)
    }
  }
}
