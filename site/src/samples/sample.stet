// A short way to write out the maps that the page starts with.
import ../rules/hours { SkillHours }
import ../rules/skill { Need, Skill }
import ../rules/skill_graph { SkillGraph }
import ../rules/skill_map { SkillMap }

// Needs are written as in "dough oven|pan", which is dough and either of the other two.
pub fn skill(id: Str, name: Str, hours: SkillHours, needs: Str, note: Str) -> Skill {
  Skill { id, name, hours, note, needs: needs.words().list().map(parse_need) }
}

fn parse_need(text: Str) -> Need { Need.any_of(text.split('|').list().map(id => Text(id))) }

pub fn sample(name: Str, skills: [Skill], known: [Str], goals: [Str]) -> SkillMap {
  graph = SkillGraph.of(skills) else panic("a sample's skills can be put in order")
  var map = SkillMap(name.lower_ascii(), name, graph: graph)
  for id in known { map.set_known(id, true) }
  for id in goals { map.add_goal(id) }
  map
}
