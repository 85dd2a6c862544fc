// Brings started steps to the front of the study order, or as near to it as the plan's rules allow.
import ./plan { Route }
import ./practice { Progress }
import ./skill { Skill, SkillId }
import ./skill_graph { has_skill }

// For each step, the position of the first goal that it serves.
pub type Turns = Map<SkillId, Int>

pub fn turns_of(routes: [Route]) -> Turns {
  claim every id: SkillId {
    result.get(id) == routes.find_where(route => has_skill(route.steps, id))
  }

  var turns = Turns()
  for turn, route in routes {
    for step in route.steps {
      if not turns.has(step.id) { turns[step.id] = turn }
    }
  }

  turns
}

// Started steps keep their order, goals are reached in turn, and prerequisites come first.
fn holds_back(
  earlier: Skill,
  step: Skill,
  turns: Turns,
  known: Set<SkillId>,
  progress: Progress,
) -> Bool {
  progress.is_started(earlier.id)
    or turns[earlier.id] < turns[step.id]
    or step.needs.any(need => need.chosen == earlier.id and not need.is_met(known))
}

pub fn bring_forward(
  take steps: List<Skill>,
  turns: Turns,
  known: Set<SkillId>,
  progress: Progress,
) -> List<Skill> {
  var order = List<Skill>()
  for step in take steps {
    var place = order.size
    if progress.is_started(step.id) {
      while place > 0 and not holds_back(order[place - 1], step, turns, known, progress) {
        place -= 1
      }
    }

    order.insert(place, step)
  }

  order
}
