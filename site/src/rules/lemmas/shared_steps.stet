// What the plan for several goals has to do with each goal's own.
import ../plan { Plan, Route, is_on_any, is_route }
import ../skill { SkillId }
import ../skill_graph { SkillGraph, has_skill }
import ../skill_map { SkillMap }
import ./known_skills { adds_no_step_from }
import ./logged_practice { practice_keeps_the_plan_sound }

// A step serves a goal exactly if it would be in the plan for that goal alone.
pub proof fn serves_the_goals_that_need_it(map: SkillMap, id: SkillId, goal: SkillId) {
  spec plan = map.plan()
  spec alone = Plan(map.graph, map.known, [goal])
  spec is_goal = any other in map.goals { other.skill == goal }

  claim plan.goals_served(id).has(goal) == (is_goal and alone.has(id))

  prove every route in plan.routes {
    if route.goal == goal { has_skill(route.steps, id) == alone.has(id) }
  } by {
    has_one_route(map.graph, map.known, route, Route { goal, steps: alone.steps }, id)
  }
}

pub proof fn is_shared_only_by_different_goals(map: SkillMap, id: SkillId) {
  spec plan = map.plan()
  spec served = plan.goals_served(id)

  claim plan.is_shared(id) == (served.size >= 2)
  claim every later in 0..served.size {
    every earlier in 0..later { served[earlier] != served[later] }
  }

  prove plan.routes.map(route => route.goal) == map.goal_ids()
  prove every at, goal in map.goals { plan.routes[at].goal == goal.skill }
  prove every later in 0..plan.routes.size {
    every earlier in 0..later { plan.routes[earlier].goal != plan.routes[later].goal }
  }
}

// Nobody is kept from a goal by a step that's only for goals that they've put after it.
pub proof fn no_goal_waits_for_a_later_one(map: SkillMap, turn: Int, earlier: Int, later: Int) {
  spec plan = map.plan()

  require 0 <= turn < map.goals.size and 0 <= earlier < later < plan.steps.size
  require plan.steps[later].id == map.goals[turn].skill

  claim any goal in map.goals[..turn + 1] {
    plan.goals_served(plan.steps[earlier].id).has(goal.skill)
  }

  prove every at, goal in map.goals { plan.routes[at].goal == goal.skill }
  practice_keeps_the_plan_sound(map)
  prove map.graph.skills.has(plan.steps[later]) and not map.known.has(plan.steps[later].id)
  prove is_route(plan.routes[turn], map.graph, map.known)
  prove is_on_any(plan.routes[..turn + 1], plan.steps[earlier])
}

proof fn has_one_route(graph: SkillGraph, known: Set<SkillId>, a: Route, b: Route, id: SkillId) {
  require a.goal == b.goal and is_route(a, graph, known) and is_route(b, graph, known)
  claim has_skill(a.steps, id) == has_skill(b.steps, id)

  adds_no_step_from(graph, known, known, [a.goal], a.steps, b.steps, 0)
  adds_no_step_from(graph, known, known, [a.goal], b.steps, a.steps, 0)
}
