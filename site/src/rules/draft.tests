import ./fixtures { bakery, ids, skill }
import ./skill_graph { Branch }

fn draft_of(graph: SkillGraph, id: Str) -> SkillDraft {
  SkillDraft.of(graph.get(id) else panic("the skill is on the map"))
}

test "saving a skill untouched changes nothing" {
  for original in bakery().skills {
    expect SkillDraft.of(original).saved_in(bakery()) == bakery()
  }
}

test "a draft needs a name of its own, and hours" {
  draft = SkillDraft { id: "cake", name: "Cake", hours: "2" }
  expect SkillDraft { ..draft, name: "  " }.saved_in(bakery()) fails Problem.no_name
  expect SkillDraft { ..draft, name: " PIZZA" }.saved_in(bakery()) fails Problem.name_taken
  expect SkillDraft { ..draft, hours: "0" }.saved_in(bakery()) fails Problem.bad_hours
  expect SkillDraft { ..draft, required: Picks { ids: ["gone"] } }.saved_in(
    bakery()
  ) fails Problem.bad_needs
}

test "an empty fork is dropped, and a fork of one is a plain need" {
  draft = SkillDraft {
    id: "cake",
    name: "cake",
    hours: "2",
    forks: [Picks {}, Picks { ids: ["weigh"] }],
  }

  expect draft.saved_in(bakery()).get("cake") == skill("cake", 2, "weigh")
}

test "a chosen branch survives an edit of its fork" {
  var graph = bakery()
  graph.choose(Branch { skill: "dough", need: 0, option: "starter" })
  var draft = draft_of(graph, "dough")
  draft.forks[0].ids.insert(0, "sauce")
  draft.required.ids.push("knife")
  expect draft.saved_in(graph).get("dough")?.needs.map(need => need.chosen).join(" ")
    == "knife starter"
}

test "a new prerequisite is linked to the skill that it was made for" {
  draft = SkillDraft { id: "flour", name: "flour", hours: "1", needed_by: "dough" }
  expect draft.saved_in(bakery()).get("dough") == skill("dough", 32, "yeast|starter flour")
  expect ids(draft.candidates(bakery())) == "weigh yeast starter knife sauce"
}
