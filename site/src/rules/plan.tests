import ./fixtures { Learner, Sketch, bakery, ids, learner_of, set_of }

test "a skill that two goals share is learned once, and its hours are added once" {
  plan = Plan(bakery(), Set(), ["pizza", "loaf"])
  expect ids(plan.steps) == "weigh yeast knife sauce dough pizza starter loaf"
  expect plan.hours == 255
  expect plan.hours_saved() == 35
  expect plan.goals_served("dough") == ["pizza", "loaf"]
  expect plan.goals_served("starter") == ["loaf"]
}

test "a skill that two branches of one goal share is added once too" {
  plan = Plan(bakery(), Set(), ["loaf"])
  expect plan.hours == 167
  expect plan.hours_saved() == 0
}

test "the first goal is reached before any step that only a later one needs" {
  plan = Plan(bakery(), Set(), ["loaf", "pizza"])
  expect ids(plan.steps) == "weigh yeast starter dough loaf knife sauce pizza"
  expect plan.hours_until("loaf") == 167 and plan.hours_until("pizza") == 255
}

test "a goal on the way to another serves both" {
  plan = Plan(bakery(), set_of("weigh sauce"), ["pizza", "dough"])
  expect ids(plan.steps) == "yeast dough pizza"
  expect plan.goals_served("dough") == ["pizza", "dough"]
}

test "with no goals there's nothing to do" {
  plan = Plan(bakery(), Set(), [])
  expect plan.steps.is_empty() and plan.hours == 0 and plan.hours_until("loaf") is none
}

// A plain model, which follows each need down from the goal and ignores the graph's order.
fn visit(learner: Learner, id: SkillId, edit found: Map<SkillId, Hours>) {
  if learner.known.has(id) or found.has(id) { return }
  skill = learner.graph.get(id) else panic("every need is on the map")
  found[id] = skill.hours
  for need in skill.needs {
    if not need.options.any(it => learner.known.has(it)) { visit(learner, need.chosen, edit found) }
  }
}

fn modeled(learner: Learner, goals: [SkillId]) -> Map<SkillId, Hours> {
  var found = Map<SkillId, Hours>()
  for goal in goals { visit(learner, goal, edit found) }
  found
}

test "the steps, their hours and the goals that they serve match a plain model" (
  sketches: List<Sketch>,
) {
  learner = learner_of(sketches)
  plan = Plan(learner.graph, learner.known, learner.goals)
  expected = modeled(learner, learner.goals)
  expect plan.steps.map(step => step.id).sorted() == expected.keys().sorted()
  expect plan.hours == expected.values().sum()
  apart = learner.goals.sum(goal => modeled(learner, [goal]).values().sum())
  expect plan.hours_saved() == apart - plan.hours
  for step in plan.steps {
    expect plan.goals_served(step.id)
      == learner.goals.filter(goal => modeled(learner, [goal]).has(step.id))
  }
}

test "each goal is done by when it would be with no goals after it" (sketches: List<Sketch>) {
  learner = learner_of(sketches)
  plan = Plan(learner.graph, learner.known, learner.goals)
  for turn, goal in learner.goals {
    so_far = modeled(learner, learner.goals[..turn + 1])
    expect plan.steps[..so_far.size].map(step => step.id).sorted() == so_far.keys().sorted()
    if so_far.has(goal) and not modeled(learner, learner.goals[..turn]).has(goal) {
      expect plan.hours_until(goal) == so_far.values().sum()
    }
  }
}
