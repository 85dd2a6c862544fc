import ./fixtures { Sketch, bakery, day, graph_of, ids, log, map_of, modeled_left }
import ./hours { Hours, SkillHours }

fn with_goals(goals: [SkillId]) -> SkillMap {
  var map = SkillMap("bakery", "Baking", graph: bakery())
  for goal in goals { map.add_goal(goal) }
  map
}

test "a goal is added once, and only if it's on the map" {
  expect with_goals(["pizza", "cake", "pizza", "loaf"]).goal_ids() == ["pizza", "loaf"]
}

test "goals keep their colors, and a new one takes a color that's free" {
  var map = with_goals(["pizza", "loaf", "sauce"])
  map.drop_goal("loaf")
  map.add_goal("dough")
  expect map.goals.map(goal => goal.color) == [1, 3, 2]
}

test "a goal moves before another, or to the end" {
  var map = with_goals(["pizza", "loaf", "sauce"])
  map.move_goal("sauce", "pizza")
  expect map.goal_ids() == ["sauce", "pizza", "loaf"]
  map.move_goal("pizza", none)
  expect map.goal_ids() == ["sauce", "loaf", "pizza"]
}

test "a deleted skill is no longer known, a goal or a step" {
  var map = with_goals(["pizza", "dough"])
  map.set_known("dough", true)
  map.delete_skill("dough")
  expect map.known.is_empty() and map.goal_ids() == ["pizza"]
  expect ids(map.plan().steps) == "knife sauce pizza"
}

test "any map that's exported can be imported, even after a deletion" (sketches: List<Sketch>) {
  var map = map_of(sketches)
  expect SkillMap.from_file(json.encode(map)) == map
  map.delete_skill("s0")
  expect SkillMap.from_file(json.encode(map)) == map
}

test "any name, note and hours are exported and read back" (
  name: MapName,
  note: Text,
  hours: SkillHours,
) {
  map = SkillMap("map", name, graph: graph_of([Skill { id: "only", name, note, hours }]))
  expect SkillMap.from_file(json.encode(map)) == map
}

fn entry_ids(map: SkillMap, id: SkillId) -> Text { map.entries_of(id).map(it => it.0).join(" ") }

test "a skill's entries are listed from the latest, and one of two twins is removed just once" {
  var map = with_goals([])
  for date in ["03-01", "02-27", "03-03", "03-01"] { log(edit map, "dough", 1, date: day(date)) }
  log(edit map, "sauce", 1)
  expect entry_ids(map, "dough") == "e2 e3 e0 e1"
  for _ in 0..2 { map.remove_entry("e0") }
  expect entry_ids(map, "dough") == "e2 e3 e1"
  map.delete_skill("dough")
  expect map.practice.keys() == ["e4"]
}

test "any entries are exported and read back, in their order" (entries: List<Entry>) {
  var map = with_goals(["pizza"])
  for entry in entries { log(edit map, "dough", entry.hours, date: entry.date) }
  read_back = SkillMap.from_file(json.encode(map))
  expect read_back == map and read_back?.practice.keys() == map.practice.keys()
}

test "practice on a skill that two goals share comes off once, and stops at 0" {
  var map = with_goals(["pizza", "loaf"])
  log(edit map, "dough", 24)
  expect map.plan().hours == 231 and map.plan().hours_saved() == 11
  log(edit map, "dough", 24)
  expect map.plan().hours == 223 and map.plan().has("dough") and map.known.is_empty()
}

test "on any map, the plan's figures count hours left" (sketches: List<Sketch>) {
  map = map_of(sketches)
  plan = map.plan()
  var so_far: Hours = 0
  for step in plan.steps {
    so_far += modeled_left(map, step)
    expect plan.hours_until(step.id) == so_far
  }

  expect plan.hours == so_far
  expect plan.hours_saved()
    == plan.steps.sum(step => modeled_left(map, step) * (plan.goals_served(step.id).size - 1))
}
