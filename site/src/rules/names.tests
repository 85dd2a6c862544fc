import json
import ./draft { NeedField, Problem, SkillDraft }
import ./fixtures { Disguise, Padding, graph_of, padding, skill }
import ./skill_map { SkillMap }

fn mended(names: [Str]) -> List<Text> {
  var graph =
    graph_of(List.filled_by(names.size, at => Skill { ..skill("s{at}", 1), name: names[at] }))
  mend_names(edit graph)
  graph.skills.map(it => it.name)
}

test "only blank and repeated names are changed, and never to one that's in use" {
  expect mended(["Bread", " bread", "\u{a0}", "Jam"])
    == ["Bread", "bread 2", "Unnamed skill 3", "Jam"]
  expect mended(["Bread", "Bread", "Bread 2"]) == ["Bread", "Bread 2*", "Bread 2"]
  expect mended(["Pâté", "Pate"]) == ["Pâté", "Pate"]
}

// Whether the editor takes a second skill of this name, a file with one is imported, and a saved
// map with one is left as it is.
fn verdicts_beside_heat_control(name: Str) -> List<Bool> {
  first = skill("Heat control", 1)
  var is_saved = true
  _ = SkillDraft { id: "new", name, hours: "1" }.saved_in(graph_of([first])) catch _ {
    is_saved = false
  }

  map = SkillMap("map", "Map", graph: graph_of([first, Skill { ..skill("new", 1), name: "?" }]))
  file = json.encode(map).replace(`"?"`, json.quote(name))
  [is_saved, SkillMap.from_file(file) is not none, mended([first.name, name])[1] == name]
}

test "however a name is spaced, it's the same name everywhere" (disguise: Disguise) {
  expect verdicts_beside_heat_control(disguise.of("Heat control")) == [false, false, false]
}

test "spaces of any width make a blank name everywhere" (parts: List<Padding>) {
  expect verdicts_beside_heat_control(padding(parts)) == [false, false, false]
  expect MapName.of(padding(parts)) is none
}

test "other look-alikes are allowed everywhere" {
  name = each(
    "Heatcontrol",
    "Heat\u{200b}control",
    "H\u{435}at control",
    "Heat con\u{ad}trol",
    "Heat\u{200d} control",
  )
  expect verdicts_beside_heat_control(name) == [true, true, true]
}

test "however a name and a search are spaced, it finds just what it would if they were tidy" (
  saved: Disguise,
  typed: Disguise,
) {
  name = saved.of("Heat control")
  for part in ["Heat control", "eat con", "trol", ""] { expect is_found_by(name, typed.of(part)) }
  for other in ["Heatcontrol", "He at", "control x"] {
    expect not is_found_by(name, typed.of(other))
  }
}

test "any name is found by itself, with any spaces around it" (
  name: Text,
  before: List<Padding>,
  after: List<Padding>,
) {
  expect is_found_by(name, padding(before) + name + padding(after))
}

test "spaces of any width that are left in a search don't stop a save" (parts: List<Padding>) {
  left = NeedField { typed: padding(parts) }
  draft = SkillDraft { id: "new", name: "Jam", hours: "1", required: left, forks: [left] }
  expect draft.saved_in(graph_of([])).skills.size == 1
}
