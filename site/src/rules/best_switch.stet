// Prices every switch of a single fork. A whole plan for each would be too slow on a large map, so
// this finds what's left of the plan without a fork, and what each branch would add to that.
import ./hours { Hours }
import ./skill_graph { Branch }
import ./skill_map { SkillMap }

// A skill's hours left, and the chosen branch of each of its unmet needs, by its place on the map.
data Effort { hours: Hours, awaited: List<Int> }

// The switch that saves the most, or none if no switch saves anything.
pub fn best_switch(map: SkillMap) -> Branch? {
  skills = map.graph.skills
  places = Map.of(List.filled_by(skills.size, at => at), at => (skills[at].id, at))
  goals = map.goal_ids().filter(id => not map.known.has(id)).map(id => places[id])
  plan = map.plan()
  var efforts = skills.map(skill => {
    unmet = skill.needs.filter(need => not need.is_met(map.known))
    Effort {
      hours: plan.progress.hours_left(skill),
      awaited: unmet.map(need => places[need.chosen]),
    }
  })

  var best: Branch? = none, fewest = plan.hours
  for step in plan.steps {
    for at, need in step.needs {
      if not need.is_fork() or need.is_met(map.known) { continue }
      (place, chosen) = (places[step.id], places[need.chosen])
      edit awaited = efforts[place].awaited
      _ = awaited.swap_remove(awaited.find(chosen) else panic("an unmet need is awaited"))
      var is_left = List.filled(skills.size, false)
      hours_left = add_routes(edit is_left, goals, efforts)
      efforts[place].awaited.push(chosen)

      for option in need.options {
        if hours_left >= fewest { break }
        var is_planned = copy is_left
        hours = hours_left + add_routes(edit is_planned, [places[option]], efforts)
        if hours < fewest {
          best = Branch { skill: step.id, need: at, option }
          fewest = hours
        }
      }
    }
  }

  best
}

// Plans these skills and all that they wait for, and returns the hours that this adds.
fn add_routes(edit is_planned: List<Bool>, aims: [Int], efforts: [Effort]) -> Hours {
  var added: Hours = 0, waiting: List<Int> = aims
  while waiting.pop() is some(place) {
    if is_planned[place] { continue }
    is_planned[place] = true
    added += efforts[place].hours
    waiting.extend(efforts[place].awaited)
  }

  added
}
