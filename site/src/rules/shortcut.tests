import ./fixtures { Sketch, bakery, graph_of, learner_of, skill }

test "a dearer branch is shorter if something else needs it anyway" {
  var map = SkillMap("bakery", "Baking", graph: bakery())
  map.add_goal("pizza")
  expect find_shortcut(map) is none
  map.add_goal("loaf")
  branch = Branch { skill: "dough", need: 0, option: "starter" }
  expect find_shortcut(map) == Shortcut { branches: [branch], hours_saved: 2 }
}

test "two forks change together when neither change would pay by itself" {
  graph =
    graph_of([skill("a", 3), skill("b", 3), skill("both", 5), skill("goal", 1, "a|both b|both")])
  var map = SkillMap("map", "Map", graph: graph)
  map.add_goal("goal")
  shortcut = find_shortcut(map) else panic("there's a shortcut")
  expect shortcut.hours_saved == 1 and shortcut.branches.size == 2
}

// A plain model, which tries every set of skills, and keeps the cheapest one that would do.
fn fewest_hours(map: SkillMap) -> Hours {
  var fewest = map.plan().hours
  for bits in 0..1 << map.graph.skills.size {
    var learned = List<Skill>(), had = copy map.known
    for at, each_skill in map.graph.skills {
      if (bits >> at) & 1 == 1 and had.add(each_skill.id) { learned.push(each_skill) }
    }

    are_needs_met = learned.all(it => it.needs.all(need => need.options.any(id => had.has(id))))
    if are_needs_met and map.goal_ids().all(id => had.has(id)) {
      fewest = min(fewest, learned.sum(it => Hours.units(it.hours.units)))
    }
  }

  fewest
}

type SmallMap = List<Sketch> where 5 <= it.size <= 9

test "on a small map, the shortcut is the shortest plan that there is" (sketches: SmallMap) {
  learner = learner_of(sketches)
  var map = SkillMap("map", "Map", graph: learner.graph)
  for id in learner.known { map.set_known(id, true) }
  for id in learner.goals { map.add_goal(id) }
  spare = map.plan().hours - fewest_hours(map)
  expect find_shortcut(map)?.hours_saved == if spare > 0 { some(spare) } else { none }
}
