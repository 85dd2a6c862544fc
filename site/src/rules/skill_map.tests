import ./fixtures { Sketch, bakery, graph_of, ids, map_of }
import ./hours { SkillHours }

fn with_goals(goals: [SkillId]) -> SkillMap {
  var map = SkillMap("bakery", "Baking", graph: bakery())
  for goal in goals { map.add_goal(goal) }
  map
}

test "a goal is added once, and only if it's on the map" {
  expect with_goals(["pizza", "cake", "pizza", "loaf"]).goal_ids() == ["pizza", "loaf"]
}

test "goals keep their colors, and a new one takes a color that's free" {
  var map = with_goals(["pizza", "loaf", "sauce"])
  map.drop_goal("loaf")
  map.add_goal("dough")
  expect map.goals.map(goal => goal.color) == [1, 3, 2]
}

test "a goal moves before another, or to the end" {
  var map = with_goals(["pizza", "loaf", "sauce"])
  map.move_goal("sauce", "pizza")
  expect map.goal_ids() == ["sauce", "pizza", "loaf"]
  map.move_goal("pizza", none)
  expect map.goal_ids() == ["sauce", "loaf", "pizza"]
}

test "a deleted skill is no longer known, a goal or a step" {
  var map = with_goals(["pizza", "dough"])
  map.set_known("dough", true)
  map.delete_skill("dough")
  expect map.known.is_empty() and map.goal_ids() == ["pizza"]
  expect ids(map.plan().steps) == "knife sauce pizza"
}

test "weeks are rounded up" {
  map = with_goals([])
  expect [map.weeks_for(0), map.weeks_for(8), map.weeks_for(8.25)] == [0, 2, 3]
}

test "any map that's exported can be imported, even after a deletion" (sketches: List<Sketch>) {
  var map = map_of(sketches)
  expect SkillMap.from_file(json.encode(map)) == map
  map.delete_skill("s0")
  expect SkillMap.from_file(json.encode(map)) == map
}

test "any name, note and hours are exported and read back" (
  name: MapName,
  note: Text,
  hours: SkillHours,
) {
  map = SkillMap("map", name, graph: graph_of([Skill { id: "only", name, note, hours }]))
  expect SkillMap.from_file(json.encode(map)) == map
}
