import ./fixtures { Sketch, bakery, graph_of, ids, learner_of, skill }
import ./plan { Plan }
import ./skill_graph { Branch }

fn draft_of(graph: SkillGraph, id: Str) -> SkillDraft {
  SkillDraft.of(graph.get(id) else panic("the skill is on the map"))
}

test "saving a skill untouched changes nothing" {
  for original in bakery().skills {
    expect SkillDraft.of(original).saved_in(bakery()) == bakery()
  }
}

test "a draft needs a name of its own, and hours" {
  draft = SkillDraft { id: "cake", name: "Cake", hours: "2" }
  expect SkillDraft { ..draft, name: "  " }.saved_in(bakery()) fails Problem.no_name
  expect SkillDraft { ..draft, name: " PIZZA" }.saved_in(bakery()) fails Problem.name_taken
  expect SkillDraft { ..draft, hours: "0" }.saved_in(bakery()) fails Problem.bad_hours
  expect SkillDraft { ..draft, required: NeedField { ids: ["gone"] } }.saved_in(
    bakery()
  ) fails Problem.bad_needs
}

test "an empty fork is dropped, and a fork of one is a plain need" {
  draft = SkillDraft {
    id: "cake",
    name: "cake",
    hours: "2",
    forks: [NeedField {}, NeedField { ids: ["weigh"] }],
  }

  expect draft.saved_in(bakery()).get("cake") == skill("cake", 2, "weigh")
}

test "a chosen branch survives an edit of its fork" {
  var graph = bakery()
  graph.choose(Branch { skill: "dough", need: 0, option: "starter" })
  var draft = draft_of(graph, "dough")
  draft.forks[0].ids.insert(0, "sauce")
  draft.required.ids.push("knife")
  expect draft.saved_in(graph).get("dough")?.needs.map(need => need.chosen).join(" ")
    == "knife starter"
}

test "a new prerequisite is linked to the skill that it was made for" {
  draft = SkillDraft { id: "flour", name: "flour", hours: "1", needed_by: "dough" }
  expect draft.saved_in(bakery()).get("dough") == skill("dough", 32, "yeast|starter flour")
  expect ids(draft.candidates(bakery())) == "weigh yeast starter knife sauce"
}

test "a new prerequisite can't need the skill that it's for, and is kept if that has gone" {
  draft = SkillDraft { id: "flour", name: "flour", hours: "1", needed_by: "dough" }
  circular = SkillDraft { ..draft, required: NeedField { ids: ["pizza"] } }
  expect circular.saved_in(bakery()) fails Problem.bad_needs
  expect draft.saved_in(bakery().without("dough")).get("flour") == skill("flour", 1)
}

test "a skill may need all that the editor offers it, and nothing else" (sketches: List<Sketch>) {
  graph = learner_of(sketches).graph
  for original in graph.skills {
    var draft = SkillDraft.of(original)
    offered = draft.candidates(graph).map(it => it.id)
    draft.required.ids = offered
    expect draft.saved_in(graph).get(original.id)?.required() == offered
    for other in graph.skills.filter(it => not offered.has(it.id)) {
      draft.required.ids = [other.id]
      expect draft.saved_in(graph) fails Problem.bad_needs
    }
  }
}

// The goal needs a or b twice over, and takes a the first time and b the second.
fn twin_forks() -> SkillGraph {
  graph_of([skill("a", 1), skill("b", 2), skill("c", 4), skill("goal", 8, "a|b b|a")])
}

fn chosen_in(graph: SkillGraph) -> Text {
  graph.get("goal")?.needs.map(need => need.chosen).join(" ") else ""
}

test "two forks with the same options each keep their own branch" {
  saved = draft_of(twin_forks(), "goal").saved_in(twin_forks())
  expect saved == twin_forks() and Plan(saved, Set(), ["goal"]).hours == 11
}

test "emptying a fork doesn't pass its branch on to the next" {
  var draft = draft_of(twin_forks(), "goal")
  draft.forks[0].ids.clear()
  expect chosen_in(draft.saved_in(twin_forks())) == "b"
}

test "a fork whose branch is taken out goes back to its first" {
  var draft = draft_of(twin_forks(), "goal")
  draft.forks[0].ids = ["c", "b"]
  expect chosen_in(draft.saved_in(twin_forks())) == "c b"
}

test "if another tab has changed the forks, the draft's own branches win" {
  changed = twin_forks().with_skill(skill("goal", 8, "b|a")) else panic("that makes no circle")
  expect draft_of(twin_forks(), "goal").saved_in(changed) == twin_forks()
}

test "on any map, saving a skill untouched keeps its forks and the plan" (sketches: List<Sketch>) {
  learner = learner_of(sketches)
  before = Plan(learner.graph, learner.known, learner.goals)
  for original in learner.graph.skills {
    saved = SkillDraft.of(original).saved_in(learner.graph)
    after = Plan(saved, learner.known, learner.goals)
    expect saved.get(original.id)?.forks() == original.forks()
    expect ids(after.steps) == ids(before.steps) and after.hours == before.hours
  }
}

// Which parts of the editor someone changes.
data Touched { name: Bool, hours: Bool, note: Bool, required: Bool, forks: Bool }

fn edited(take draft: SkillDraft, touched: Touched, word: SkillId, hours: Str) -> SkillDraft {
  if touched.name { draft.name = "{word} dough" }
  if touched.hours { draft.hours = hours }
  if touched.note { draft.note = word }
  if touched.required { draft.required.ids = [word] }
  if touched.forks { draft.forks = [NeedField { ids: [word, "weigh"] }] }
  draft
}

fn dough_after(drafts: [SkillDraft]) -> Skill {
  var map = SkillMap("bakery", "Baking", graph: bakery())
  for draft in drafts { draft.save(edit map) }
  map.graph.get("dough") else panic("an edit deletes nothing")
}

test "of two edits that were open at once, each part is from the last one to change it" (
  early: Touched,
  late: Touched,
) {
  first = edited(draft_of(bakery(), "dough"), early, "knife", "3")
  second = edited(draft_of(bakery(), "dough"), late, "sauce", "5")
  (by_first, by_second) = (dough_after([first]), dough_after([second]))
  expect dough_after([first, second]) == Skill {
    id: "dough",
    name: if late.name { by_second.name } else { by_first.name },
    hours: if late.hours { by_second.hours } else { by_first.hours },
    note: if late.note { by_second.note } else { by_first.note },
    needs: if late.required or late.forks { by_second.needs } else { by_first.needs },
  }
}
