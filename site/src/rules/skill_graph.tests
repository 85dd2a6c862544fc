import ./fixtures { bakery, graph_of, ids, set_of, skill }

test "skills are put after all that they build on, chosen or not" {
  graph = graph_of([skill("c", 1, "a|b"), skill("a", 1), skill("b", 1), skill("d", 1)])
  expect ids(graph.skills) == "a b c d"
}

test "a circle, a missing skill and a repeated id are refused" {
  expect SkillGraph.of([skill("a", 1, "a")]) is none
  expect SkillGraph.of([skill("a", 1, "c|b"), skill("b", 1, "a"), skill("c", 1)]) is none
  expect SkillGraph.of([skill("a", 1, "gone")]) is none
  expect SkillGraph.of([skill("a", 1), skill("a", 2)]) is none
}

test "a skill opens up those that need it and those that could use it" {
  expect ids(bakery().opened_by("starter")) == "dough loaf"
  expect bakery().opened_by("pizza").is_empty()
}

fn within_reach(known: Str) -> Text {
  ids(bakery().skills.filter(it => it.is_within_reach(set_of(known))))
}

test "a skill is within reach once each need has one known option" {
  expect within_reach("") == "weigh knife"
  expect within_reach("weigh starter") == "yeast knife dough"
  expect within_reach("weigh knife dough") == "yeast starter sauce"
}

test "saved text that breaks the order isn't read" {
  saved = json.encode(bakery())
  expect json.try_decode<SkillGraph>(saved) == bakery()
  expect json.try_decode<SkillGraph>(saved.replace(`"yeast","starter"`, `"yeast","loaf"`)) is none
  expect json.try_decode<SkillGraph>(saved.replace(`"chosen":"yeast"`, `"chosen":"knife"`)) is none
}
