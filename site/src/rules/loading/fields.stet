// Finds a field that the page doesn't know. Reading a map would skip it, and so lose what it holds.
// json.decode_saved finds those too, but also refuses a null or a 4.0, which lose nothing.
import json

const map_fields = ["id", "name", "graph", "known", "goals", "weekly_hours", "practice"]
const graph_fields = ["skills"]
const skill_fields = ["id", "name", "hours", "note", "needs"]
const need_fields = ["options", "chosen"]
const goal_fields = ["skill", "color", "deadline"]
const entry_fields = ["skill", "date", "hours"]

// The part of a map that has the field.
pub type Owner = map | skill(at: Int) | goal(at: Int) | entry(id: Text)

pub data StrayField { name: Text, owner: Owner }

pub fn has_only_known_fields(text: Str) -> Bool {
  map = json.parse(text) catch _ { return false }
  find_stray_field(map.root()) is none
}

// This passes over a part that's of the wrong shape, which is a fault of another kind.
pub fn find_stray_field(map: json.Node) -> StrayField? {
  graph = map.at("graph")
  if (stray_in(map, map_fields) else stray_in(graph, graph_fields)) is some(name) {
    return StrayField { name, owner: :map }
  }

  for at, skill in items_of(graph.at("skills")) {
    in_needs = items_of(skill.at("needs")).filter_map(need => stray_in(need, need_fields))
    name = stray_in(skill, skill_fields) else in_needs.first() else continue
    return StrayField { name, owner: :skill(at) }
  }

  for at, goal in items_of(map.at("goals")) {
    name = stray_in(goal, goal_fields) else continue
    return StrayField { name, owner: :goal(at) }
  }

  for entry in try map.at("practice").as_object() {
    name = stray_in(entry.value, entry_fields) else continue
    return StrayField { name, owner: :entry(entry.name) }
  }

  none
}

pub fn items_of(node: json.Node) -> List<json.Node> { node.as_list()?.list() else [] }

fn stray_in(node: json.Node, fields: [Str]) -> Text? {
  for member in try node.as_object() {
    if not fields.has(member.name) { return member.name }
  }

  none
}
