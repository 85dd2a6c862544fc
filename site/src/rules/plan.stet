import ./hours { Hours }
import ./practice { Progress }
import ./route { is_in_order, route_to, waits_for }
import ./skill { Skill, SkillId }
import ./skill_graph { SkillGraph, has_skill }
import ./started { Turns, bring_forward, is_in_turn, turns_of }

pub data Route { key goal: SkillId, steps: List<Skill> }

// The study order for several goals, and the route that each would have by itself.
pub type Plan {
  pub readonly steps: List<Skill>,
  pub readonly hours: Hours,
  pub readonly routes: List<Route>,
  pub readonly progress: Progress,
  pub readonly known: Set<SkillId>,
}
  // Every step comes after its prerequisites, whatever has been started.
  claim is_in_order(@steps, @known)
  // A skill that several branches share is one step, and adds its hours left once.
  claim has_no_repeats(@steps)
  claim @hours.units == @steps.sum(step => @progress.hours_left(step).units)
  // The steps are just those of the routes, and each goal is reached before work starts on what
  // only later ones need.
  claim are_steps_of(@steps, @routes)
  claim takes_routes_in_turn(@steps, @routes)

pub spec fn has_no_repeats(steps: [Skill]) -> Bool {
  every later in 0..steps.size {
    every earlier in 0..later { steps[earlier].id != steps[later].id }
  }
}

// Every goal on the map is known already, or is a step.
pub spec fn reaches_goals(
  steps: [Skill],
  graph: SkillGraph,
  known: Set<SkillId>,
  goals: [SkillId],
) -> Bool {
  every skill in graph.skills {
    if goals.has(skill.id) and not known.has(skill.id) { steps.has(skill) }
  }
}

// Every step is a skill of the map that's still unknown, and is a goal or holds up another step.
pub spec fn wastes_nothing(
  steps: [Skill],
  graph: SkillGraph,
  known: Set<SkillId>,
  goals: [SkillId],
) -> Bool {
  every step in steps {
    graph.skills.has(step)
      and not known.has(step.id)
      and (goals.has(step.id) or any other in steps { waits_for(other, step.id, known) })
  }
}

// The route has all that its goal needs and no more. lemmas/shared_steps.stet shows that only one
// set of steps fits this.
pub spec fn is_route(route: Route, graph: SkillGraph, known: Set<SkillId>) -> Bool {
  is_in_order(route.steps, known)
    and has_no_repeats(route.steps)
    and reaches_goals(route.steps, graph, known, [route.goal])
    and wastes_nothing(route.steps, graph, known, [route.goal])
}

pub spec fn is_on_any(routes: [Route], step: Skill) -> Bool {
  any route in routes { route.steps.has(step) }
}

spec fn are_steps_of(steps: [Skill], routes: [Route]) -> Bool {
  every step in steps { is_on_any(routes, step) } and every route in routes {
    every step in route.steps { steps.has(step) }
  }
}

// Whatever comes before a step of one route is on that route too, or on an earlier one.
spec fn takes_routes_in_turn(steps: [Skill], routes: [Route]) -> Bool {
  every turn, route in routes {
    every later, step in steps {
      if route.steps.has(step) {
        every earlier in 0..later { is_on_any(routes[..turn + 1], steps[earlier]) }
      }
    }
  }
}

// Finishes the first goal's route, and then what's left of each of the others.
pub fn Plan.new(graph: SkillGraph, known: Set<SkillId>, goals: [SkillId]) -> Plan {
  claim is_in_order(result.steps, known) and identical(result.known, known)
  claim reaches_goals(result.steps, graph, known, goals)
  claim wastes_nothing(result.steps, graph, known, goals)
  claim result.routes.map(route => route.goal) == goals
  claim every route in result.routes { is_route(route, graph, known) }

  // Someone who follows the plan never comes to a step that they aren't ready for.
  claim every at in 0..result.steps.size {
    every need in result.steps[at].needs {
      any option in need.options { known.has(option) or has_skill(result.steps[..at], option) }
    }
  }

  var steps = List<Skill>(), routes = List<Route>()
  for goal in goals {
    invariant wastes_nothing(steps, graph, known, goals)
    invariant are_steps_of(steps, routes)
    invariant takes_routes_in_turn(steps, routes)

    route = route_to(graph, known, goal)
    add_new_steps(edit steps, route, known)
    routes.push(Route { goal, steps: route })
  }

  progress = Progress([])
  Plan { hours: progress.total_left(steps), steps, routes, progress, known }
}

// The started steps are in the same order in both, and so are the others.
pub spec fn only_moves_started(before: [Skill], after: [Skill], progress: Progress) -> Bool {
  after.filter(step => progress.is_started(step.id))
      == before.filter(step => progress.is_started(step.id))
    and after.filter(step => not progress.is_started(step.id))
      == before.filter(step => not progress.is_started(step.id))
}

// `previous` serves a goal that's listed above all those that `step` serves.
spec fn is_for_an_earlier_goal(previous: Skill, step: Skill, routes: [Route]) -> Bool {
  any turn in 0..routes.size {
    has_skill(routes[turn].steps, previous.id)
      and every earlier in 0..=turn { not has_skill(routes[earlier].steps, step.id) }
  }
}

// A started step comes straight after an unstarted one only if the plan's rules leave no choice.
pub spec fn Plan.has_started_first(self) -> Bool {
  every at in 1..@steps.size {
    (previous, step) = (@steps[at - 1], @steps[at])
    if @progress.is_started(step.id) and not @progress.is_started(previous.id) {
      waits_for(step, previous.id, @known) or is_for_an_earlier_goal(previous, step, @routes)
    }
  }
}

// Brings the started steps forward, and takes what's logged off the hours. The steps are settled
// before practice is looked at, so it can change nothing else.
pub fn Plan.with_started_first(take self, take progress: Progress) -> Plan {
  claim is_permutation(result.steps, old @steps) and result.routes == old @routes
  claim identical(result.progress, old progress) and identical(result.known, old @known)
  claim result.hours.units == (old @steps).sum(step => result.progress.hours_left(step).units)
  claim only_moves_started(old @steps, result.steps, result.progress) and result.has_started_first()

  (started, turns) = (progress.started_among(@steps), turns_of(@routes))
  steps = bring_forward(@steps, started, turns, @known)
  proof turns_follow_the_routes(@steps, @routes, turns)
  proof turns_follow_the_routes(steps, @routes, turns)
  prove only_moves_started(@steps, steps, progress) by {
    filter_same(@steps, it => started.has(it.id), it => progress.is_started(it.id))
    filter_same(steps, it => started.has(it.id), it => progress.is_started(it.id))
    filter_same(@steps, it => not started.has(it.id), it => not progress.is_started(it.id))

    // The same goes for the new order.
    filter_same(steps, it => not started.has(it.id), it => not progress.is_started(it.id))
  }

  prove every at in 1..steps.size {
    if turns.get(steps[at - 1].id) != turns.get(steps[at].id) {
      is_for_an_earlier_goal(steps[at - 1], steps[at], @routes)
    }
  }

  Plan {
    hours: progress.total_left(steps),
    steps,
    routes: take @routes,
    progress,
    known: take @known,
  }
}

proof fn turns_follow_the_routes(steps: [Skill], routes: [Route], turns: Turns) {
  require has_no_repeats(steps) and are_steps_of(steps, routes)
  require every id: SkillId {
    turns.get(id) == routes.find_where(route => has_skill(route.steps, id))
  }

  claim if is_in_turn(steps, turns) { takes_routes_in_turn(steps, routes) }
  claim if takes_routes_in_turn(steps, routes) { is_in_turn(steps, turns) }

  prove every step in steps {
    turns.has(step.id)
      and 0 <= turns[step.id] < routes.size
      and routes[turns[step.id]].steps.has(step)
  }

  prove every turn, route in routes {
    every step in route.steps { turns.has(step.id) and turns[step.id] <= turn }
  }
}

fn add_new_steps(edit steps: List<Skill>, route: [Skill], known: Set<SkillId>) {
  proved require has_no_repeats(steps) and is_in_order(steps, known) and is_in_order(route, known)
  claim has_no_repeats(steps) and is_in_order(steps, known)
  claim every step in old steps { steps.has(step) }
  claim steps.size >= (old steps).size and steps[..(old steps).size] == old steps
  claim every step in route { has_skill(steps, step.id) }
  claim every step in steps { (old steps).has(step) or route.has(step) }

  for step in route {
    if not has_skill(steps, step.id) { steps.push(step) }
  }
}

pub fn Plan.has(self, id: SkillId) -> Bool { has_skill(@steps, id) }

// Steps are numbered from 1.
pub fn Plan.number_of(self, id: SkillId) -> Int? {
  @steps.find_where(step => step.id == id).map(at => at + 1)
}

// The goals whose routes pass through a skill.
pub fn Plan.goals_served(self, id: SkillId) -> List<SkillId> {
  claim result == @routes.filter(route => has_skill(route.steps, id)).map(route => route.goal)

  @routes.filter_map(route => if has_skill(route.steps, id) { route.goal } else { none })
}

pub fn Plan.is_shared(self, id: SkillId) -> Bool {
  claim result == (@routes.count(route => has_skill(route.steps, id)) >= 2)

  @goals_served(id).size > 1
}

// How much longer it would take to learn each goal's route as if the others weren't there.
pub fn Plan.hours_saved(self) -> Hours {
  @routes.sum(route => @progress.total_left(route.steps)) - @hours
}

// The hours of study from now until this step is done, or none if it isn't a step.
pub fn Plan.hours_until(self, id: SkillId) -> Hours? {
  count = try @number_of(id)
  @progress.total_left(@steps[..count])
}
