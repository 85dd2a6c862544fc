import ./hours { Hours }
import ./practice { Progress }
import ./route { is_in_order, route_to, waits_for }
import ./skill { Skill, SkillId }
import ./skill_graph { SkillGraph, has_skill }
import ./started { bring_forward, turns_of }

pub data Route { key goal: SkillId, steps: List<Skill> }

// The study order for several goals, and the route that each would have by itself.
pub type Plan {
  pub readonly steps: List<Skill>,
  pub readonly hours: Hours,
  pub readonly routes: List<Route>,
  pub readonly progress: Progress,
}
  // A skill that several branches share is one step, and adds its hours left once.
  claim has_no_repeats(@steps)
  claim @hours.units == @steps.sum(step => @progress.hours_left(step).units)
  // The steps are just those of the routes, and each goal is reached before work starts on what
  // only later ones need.
  claim are_steps_of(@steps, @routes)
  claim takes_routes_in_turn(@steps, @routes)

spec fn has_no_repeats(steps: [Skill]) -> Bool {
  every later in 0..steps.size {
    every earlier in 0..later { steps[earlier].id != steps[later].id }
  }
}

// Every goal on the map is known already, or is a step.
pub spec fn reaches_goals(
  steps: [Skill],
  graph: SkillGraph,
  known: Set<SkillId>,
  goals: [SkillId],
) -> Bool {
  every skill in graph.skills {
    if goals.has(skill.id) and not known.has(skill.id) { steps.has(skill) }
  }
}

// Every step is a skill of the map that's still unknown, and is a goal or holds up another step.
pub spec fn wastes_nothing(
  steps: [Skill],
  graph: SkillGraph,
  known: Set<SkillId>,
  goals: [SkillId],
) -> Bool {
  every step in steps {
    graph.skills.has(step)
      and not known.has(step.id)
      and (goals.has(step.id) or any other in steps { waits_for(other, step.id, known) })
  }
}

// The route has all that its goal needs and no more. sharing.stet shows that only one set of steps
// fits this.
pub spec fn is_route(route: Route, graph: SkillGraph, known: Set<SkillId>) -> Bool {
  is_in_order(route.steps, known)
    and has_no_repeats(route.steps)
    and reaches_goals(route.steps, graph, known, [route.goal])
    and wastes_nothing(route.steps, graph, known, [route.goal])
}

pub spec fn is_on_any(routes: [Route], step: Skill) -> Bool {
  any route in routes { route.steps.has(step) }
}

spec fn are_steps_of(steps: [Skill], routes: [Route]) -> Bool {
  every step in steps { is_on_any(routes, step) } and every route in routes {
    every step in route.steps { steps.has(step) }
  }
}

// Whatever comes before a step of one route is on that route too, or on an earlier one.
spec fn takes_routes_in_turn(steps: [Skill], routes: [Route]) -> Bool {
  every turn, route in routes {
    every later, step in steps {
      if route.steps.has(step) {
        every earlier in 0..later { is_on_any(routes[..turn + 1], steps[earlier]) }
      }
    }
  }
}

// Finishes the first goal's route, and then what's left of each of the others.
pub fn Plan.new(graph: SkillGraph, known: Set<SkillId>, goals: [SkillId]) -> Plan {
  claim is_in_order(result.steps, known)
  claim reaches_goals(result.steps, graph, known, goals)
  claim wastes_nothing(result.steps, graph, known, goals)
  claim result.routes.map(route => route.goal) == goals
  claim every route in result.routes { is_route(route, graph, known) }

  // Someone who follows the plan never comes to a step that they aren't ready for.
  claim every at in 0..result.steps.size {
    every need in result.steps[at].needs {
      any option in need.options { known.has(option) or has_skill(result.steps[..at], option) }
    }
  }

  var steps = List<Skill>(), routes = List<Route>()
  for goal in goals {
    invariant wastes_nothing(steps, graph, known, goals)
    invariant are_steps_of(steps, routes)
    invariant takes_routes_in_turn(steps, routes)

    route = route_to(graph, known, goal)
    add_new_steps(edit steps, route, known)
    routes.push(Route { goal, steps: route })
  }

  progress = Progress([])
  Plan { hours: progress.total_left(steps), steps, routes, progress }
}

// The steps are settled before practice is looked at, so it can only change their hours and order.
pub fn Plan.after(take self, take progress: Progress, known: Set<SkillId>) -> Plan {
  claim is_permutation(result.steps, old @steps) and result.routes == old @routes
  claim result.progress == old progress

  steps = bring_forward(take @steps, turns_of(@routes), known, progress)
  Plan { hours: progress.total_left(steps), steps, routes: take @routes, progress }
}

fn add_new_steps(edit steps: List<Skill>, route: [Skill], known: Set<SkillId>) {
  proved require has_no_repeats(steps) and is_in_order(steps, known) and is_in_order(route, known)
  claim has_no_repeats(steps) and is_in_order(steps, known)
  claim every step in old steps { steps.has(step) }
  claim steps.size >= (old steps).size and steps[..(old steps).size] == old steps
  claim every step in route { has_skill(steps, step.id) }
  claim every step in steps { (old steps).has(step) or route.has(step) }

  for step in route {
    if not has_skill(steps, step.id) { steps.push(step) }
  }
}

pub fn Plan.has(self, id: SkillId) -> Bool { has_skill(@steps, id) }

// Steps are numbered from 1.
pub fn Plan.number_of(self, id: SkillId) -> Int? {
  @steps.find_where(step => step.id == id).map(at => at + 1)
}

// The goals whose routes pass through a skill.
pub fn Plan.goals_served(self, id: SkillId) -> List<SkillId> {
  claim result == @routes.filter(route => has_skill(route.steps, id)).map(route => route.goal)

  @routes.filter_map(route => if has_skill(route.steps, id) { route.goal } else { none })
}

pub fn Plan.is_shared(self, id: SkillId) -> Bool {
  claim result == (@routes.count(route => has_skill(route.steps, id)) >= 2)

  @goals_served(id).size > 1
}

// How much longer it would take to learn each goal's route as if the others weren't there.
pub fn Plan.hours_saved(self) -> Hours {
  @routes.sum(route => @progress.total_left(route.steps)) - @hours
}

// The hours of study from now until this step is done, or none if it isn't a step.
pub fn Plan.hours_until(self, id: SkillId) -> Hours? {
  count = try @number_of(id)
  @progress.total_left(@steps[..count])
}
