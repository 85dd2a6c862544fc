import ./fixtures { Sketch, Small, bakery, graph_of, ids, learner_of, set_of, skill }

test "skills are put after all that they build on, chosen or not" {
  graph = graph_of([skill("c", 1, "a|b"), skill("a", 1), skill("b", 1), skill("d", 1)])
  expect ids(graph.skills) == "a b c d"
}

test "a circle, a missing skill and a repeated id are refused" {
  expect SkillGraph.of([skill("a", 1, "a")]) is none
  expect SkillGraph.of([skill("a", 1, "c|b"), skill("b", 1, "a"), skill("c", 1)]) is none
  expect SkillGraph.of([skill("a", 1, "gone")]) is none
  expect SkillGraph.of([skill("a", 1), skill("a", 2)]) is none
}

test "a skill opens up those that need it and those that could use it" {
  expect ids(bakery().opened_by("starter")) == "dough loaf"
  expect bakery().opened_by("pizza").is_empty()
}

fn within_reach(known: Str) -> Text {
  ids(bakery().skills.filter(it => it.is_within_reach(set_of(known))))
}

test "a skill is within reach once each need has one known option" {
  expect within_reach("") == "weigh knife"
  expect within_reach("weigh starter") == "yeast knife dough"
  expect within_reach("weigh knife dough") == "yeast starter sauce"
}

test "saved text that breaks the order isn't read" {
  saved = json.encode(bakery())
  expect json.try_decode<SkillGraph>(saved) == bakery()
  expect json.try_decode<SkillGraph>(saved.replace(`"yeast","starter"`, `"yeast","loaf"`)) is none
  expect json.try_decode<SkillGraph>(saved.replace(`"chosen":"yeast"`, `"chosen":"knife"`)) is none
  expect json.try_decode<SkillGraph>(saved.replace(`"id":"loaf"`, `"id":"pizza"`)) is none
}

test "a skill moves down when it comes to need a later one" {
  graph = bakery().with_skill(skill("yeast", 3, "sauce")) else panic("that makes no circle")
  expect ids(graph.skills) == "weigh starter knife sauce yeast dough pizza loaf"
}

test "a new need is refused exactly when it's downstream" (
  sketches: List<Sketch>,
  a: Small,
  b: Small,
) {
  graph = learner_of(sketches).graph
  if a >= sketches.size or b >= sketches.size { return }
  is_refused = graph.with_skill(skill("s{a}", 1, "s{b}")) is none
  expect is_refused == graph.downstream_of("s{a}").has("s{b}")
}

test "deleting a skill leaves a fork its other branch, and drops a plain need" {
  expect bakery().without("yeast").get("dough") == skill("dough", 32, "starter")
  expect bakery().without("sauce").get("pizza") == skill("pizza", 64, "dough")
}

test "a chosen branch is kept when another one is deleted" {
  var graph = graph_of([skill("a", 1), skill("b", 1), skill("c", 1), skill("d", 1, "a|b|c")])
  graph.choose(Branch { skill: "d", need: 0, option: "c" })
  expect graph.without("a").skills[2].needs[0].chosen == "c"
}

test "choosing a branch that isn't there changes nothing" {
  var graph = bakery()
  graph.choose(Branch { skill: "dough", need: 0, option: "knife" })
  graph.choose(Branch { skill: "dough", need: 1, option: "starter" })
  graph.choose(Branch { skill: "cake", need: 0, option: "starter" })
  expect graph == bakery()
}
