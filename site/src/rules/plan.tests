import ./fixtures { bakery, ids, set_of }

test "a skill that two goals share is learned once, and its hours are added once" {
  plan = Plan(bakery(), Set(), ["pizza", "loaf"])
  expect ids(plan.steps) == "weigh yeast knife sauce dough pizza starter loaf"
  expect plan.hours == 255
  expect plan.hours_saved() == 35
  expect plan.goals_served("dough") == ["pizza", "loaf"]
  expect plan.goals_served("starter") == ["loaf"]
}

test "a skill that two branches of one goal share is added once too" {
  plan = Plan(bakery(), Set(), ["loaf"])
  expect plan.hours == 167
  expect plan.hours_saved() == 0
}

test "the first goal is reached before any step that only a later one needs" {
  plan = Plan(bakery(), Set(), ["loaf", "pizza"])
  expect ids(plan.steps) == "weigh yeast starter dough loaf knife sauce pizza"
  expect plan.hours_until("loaf") == 167 and plan.hours_until("pizza") == 255
}

test "a goal on the way to another serves both" {
  plan = Plan(bakery(), set_of("weigh sauce"), ["pizza", "dough"])
  expect ids(plan.steps) == "yeast dough pizza"
  expect plan.goals_served("dough") == ["pizza", "dough"]
}

test "with no goals there's nothing to do" {
  plan = Plan(bakery(), Set(), [])
  expect plan.steps.is_empty() and plan.hours == 0 and plan.hours_until("loaf") is none
}
