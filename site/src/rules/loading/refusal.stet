// Says why SkillMap.from_file refused a file. It has no say in which files are refused.
import json { Json }
import ../names { is_blank, name_key }
import ../practice { Entry }
import ../skill { Skill, SkillId }
import ../skill_graph { can_follow }
import ../skill_map { Goal, SavedMap, color_count }
import ./fields { Owner, find_stray_field, items_of }

const not_a_map = "That file isn't a map."

data Fault { message: Text }

pub fn explain_refusal(text: Str) -> Text {
  options = json.Options { allow_duplicates: true, keep_deeper_raw: true }
  file = json.parse_with(text, options) catch _ { return not_a_map }
  {
    check_fields(file.root())
    check_map(file.root())
  } catch fault {
    return fault.message
  }

  not_a_map
}

// This comes first, since a misspelled field also leaves the right one missing.
fn check_fields(map: json.Node) fails Fault {
  is_meant_as_map = map.at("graph").has_value() or ["id", "name"].all(it => map.at(it).has_value())
  if is_meant_as_map and find_stray_field(map) is some(stray) {
    owner = describe(stray.owner, map)
    fail Fault { message: "{owner} has a field that the page doesn't know: \"{stray.name}\"." }
  }
}

fn describe(owner: Owner, map: json.Node) -> Text {
  skills = map.at("graph").at("skills")
  match owner {
    :map => "The map"
    :skill(at) => name_of(skills.item(at)) else "Skill {at + 1} in the file"
    :goal(at) => match skill_name_for(map.at("goals").item(at), skills) {
      some(name) => "The goal {name}"
      none => "Goal {at + 1} in the file"
    }
    :entry(id) => match skill_name_for(map.at("practice").at(id), skills) {
      some(name) => "A practice entry for {name}"
      none => "A practice entry"
    }
  }
}

// The name of the skill that a goal or an entry is for.
fn skill_name_for(part: json.Node, skills: json.Node) -> Text? {
  id = try part.at("skill").as_text()
  name_of(try items_of(skills).first_where(skill => skill.at("id").as_text() == id))
}

fn name_of(node: json.Node) -> Text? {
  name = try node.at("name").as_text()
  if is_blank(name) { none } else { name }
}

// This works from the inside out, so that a fault is put down to the smallest thing that has it.
fn check_map(map: json.Node) fails Fault {
  listed = map.at("graph").at("skills").as_list() else fail Fault { message: not_a_map }
  var skills = List<Skill>()
  for node in listed {
    owner = read_name(node, owner: "Skill {skills.size + 1} in the file")
    skills.push(read_part<Skill>(node, owner, rule_for))
  }

  check_repeats(skills)
  check_needs(skills)
  if map.at("goals").as_list() is some(goals) { check_goals(goals, skills) }
  if map.at("practice").as_object() is some(entries) {
    for entry in entries { check_entry(entry.value, skills) }
  }

  _ = read_name(map, owner: "The map")
  _ = read_part<SavedMap>(map, "The map", rule_for)
}

fn read_name(node: json.Node, owner: Str) -> Text fails Fault {
  name_of(node)
    else fail Fault { message: "{owner} must have a name, in quotes, that isn't blank." }
}

fn read_part<T: Json + Owned>(node: json.Node, owner: Str, rule: fn(Str) -> Text) -> T fails Fault {
  json.decode<T>(node.json()) catch error {
    member = error.path.cut('.').0.cut('[').0
    fail Fault { message: "{owner} must {rule(member)}." }
  }
}

fn rule_for(member: Str) -> Text {
  match member {
    "hours" => "take from 0.01 to 10,000 hours, given as a number with two decimals at most"
    "needs" => `have one list of "needs", each with some "options" and one of those as "chosen"`
    "color" => "have one \"color\", from 1 to {color_count}"
    "deadline" => `have at most one "deadline", a real day that's written like "2027-03-28"`
    "weekly_hours" => `have one "weekly_hours", a whole number from 1 to 168`
    "known" => `have one list of the ids that are "known"`
    "goals" => `have one list of "goals"`
    "practice" => `have one "practice", an object with each entry under an id of its own`
    "graph" => `have one "graph", with one list of "skills"`
    else => "have one \"{member}\", in quotes"
  }
}

fn entry_rule_for(member: Str) -> Text {
  match member {
    "hours" => "have from 0.01 to 24 hours, given as a number with two decimals at most"
    "date" => `have one "date", a real day that's written like "2027-03-28"`
    else => rule_for(member)
  }
}

fn check_repeats(skills: [Skill]) fails Fault {
  var names = Set<Text>()
  for at, skill in skills {
    if skills[..at].first_where(other => other.id == skill.id) is some(twin) {
      fail Fault {
        message: "{twin.name} and {skill.name} have the same id, and each skill must have its own.",
      }
    }

    if not names.add(name_key(skill.name)) {
      fail Fault {
        message: "Two skills are named {skill.name}, and each must have a name of its own.",
      }
    }
  }
}

fn check_needs(skills: [Skill]) fails Fault {
  var too_early: Fault? = none
  for at, skill in skills {
    for id in skill.needs.flat_map(need => need.options) {
      place = skills.find_where(other => other.id == id)
        else fail Fault { message: "{skill.name} needs \"{id}\", which isn't a skill on the map." }

      if place >= at and too_early is none {
        too_early = Fault {
          message: "{skill.name} needs {skills[place].name}, so it must be listed after it.",
        }
      }
    }
  }

  // Moving a skill won't help if there's a circle.
  fault = too_early else return
  circle = find_circle(skills) else fail fault
  others = (circle[1..] + circle[..1]).join(", which needs ")
  fail Fault {
    message: "Skills can't need each other in a circle, but {circle[0]} needs {others}.",
  }
}

// The names along a circle, without those that only lead to it. Every need must be on the map.
fn find_circle(skills: [Skill]) -> List<Text>? {
  var placed = List<Skill>(), stuck: List<Skill> = skills
  while stuck.find_where(skill => can_follow(placed, skill)) is some(at) {
    placed.push(stuck.remove(at))
  }

  if stuck.is_empty() { return none }
  var path = List<Int>(), next = 0
  loop {
    if path.find(next) is some(start) { return path[start..].map(at => stuck[at].name) }
    path.push(next)
    next = stuck.find_where(other => stuck[next].builds_on(other.id)) else {
      panic("a skill is stuck only behind another")
    }
  }
}

fn check_goals(goals: json.Items, skills: [Skill]) fails Fault {
  var seen = Set<SkillId>()
  for node in goals {
    id = node.at("skill").as_text()
      else fail Fault { message: "Goal {seen.size + 1} in the file must {rule_for("skill")}." }

    skill = skills.first_where(it => it.id == id)
      else fail Fault { message: "The goal \"{id}\" isn't a skill on the map." }

    if not seen.add(id) {
      fail Fault { message: "The goal {skill.name} must be listed only once." }
    }

    _ = read_part<Goal>(node, "The goal {skill.name}", rule_for)
  }
}

fn check_entry(node: json.Node, skills: [Skill]) fails Fault {
  id = node.at("skill").as_text()
    else fail Fault { message: "Each practice entry must {rule_for("skill")}." }

  skill = skills.first_where(it => it.id == id)
    else fail Fault { message: "A practice entry is for \"{id}\", which isn't a skill on the map." }

  _ = read_part<Entry>(node, "A practice entry for {skill.name}", entry_rule_for)
}
