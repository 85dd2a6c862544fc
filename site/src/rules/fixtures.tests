import json
import time { Date }
import ../samples/sample
import ./hours { EntryHours, Hours, SkillHours }
import ./practice { Entry }
import ./skill { Need, Skill, SkillId }
import ./skill_graph { SkillGraph }
import ./skill_map { SkillMap }

// A skill that's named after its id.
pub fn skill(id: Str, hours: SkillHours, needs: Str = "") -> Skill {
  sample.skill(id, id, hours, needs, "")
}

pub fn graph_of(skills: [Skill]) -> SkillGraph {
  SkillGraph.of(skills) else panic("a test's skills can be put in order")
}

pub fn ids(skills: [Skill]) -> Text { skills.map(skill => skill.id).join(" ") }

pub fn set_of(words: Str) -> Set<SkillId> { Set.of(words.words().list().map(it => Text(it))) }

// A day of 2027, as in "03-28".
pub fn day(month_and_day: Str) -> Date {
  Date.parse("2027-{month_and_day}") else panic("a test's date is a real one")
}

pub fn log(edit map: SkillMap, id: SkillId, hours: EntryHours, date: Date = day("03-03")) {
  map.add_entry("e{map.practice.size}", Entry { skill: id, date, hours })
}

// The hours are powers of two, so a total tells which skills were counted, and how often.
pub fn bakery() -> SkillGraph {
  graph_of([
    skill("weigh", 1),
    skill("yeast", 2, "weigh"),
    skill("starter", 4, "weigh"),
    skill("knife", 8),
    skill("sauce", 16, "knife"),
    skill("dough", 32, "yeast|starter"),
    skill("pizza", 64, "dough sauce"),
    skill("loaf", 128, "dough starter"),
  ])
}

pub type Small = Int where 0 <= it < 12

// A generated need. Its numbers are positions, which wrap round to name earlier skills and one of
// those options.
pub data NeedSketch { options: List<Small>, chosen: Small }

pub data Sketch {
  hours: Small,
  needs: List<NeedSketch>,
  is_known: Bool,
  is_goal: Bool,
  logged: Small?,
}

pub data Learner { graph: SkillGraph, known: Set<SkillId>, goals: List<SkillId> }

fn need_of(sketch: NeedSketch, earlier_skills: Int) -> Need {
  options = sketch.options.map(option => "s{option % earlier_skills}")
  Need { chosen: options[sketch.chosen % options.size], options }
}

pub fn learner_of(sketches: [Sketch]) -> Learner {
  var skills = List<Skill>(), known = Set<SkillId>(), goals = List<SkillId>()
  for at, sketch in sketches {
    id = "s{at}"
    needs = sketch.needs
      .filter(need => at > 0 and not need.options.is_empty())
      .map(need => need_of(need, at))
    skills.push(Skill { id, name: id, hours: Hours.units(50 * (sketch.hours + 1)), needs })

    // If half of the skills were known, most plans would be too short to test much.
    if sketch.is_known and sketch.hours % 3 == 0 { known.add(id) }
    if sketch.is_goal { goals.insert(0, id) }
  }

  Learner { graph: graph_of(skills), known, goals }
}

pub fn map_of(sketches: [Sketch]) -> SkillMap {
  learner = learner_of(sketches)
  var map = SkillMap("map", "Map", graph: learner.graph)
  for id in learner.known { map.set_known(id, true) }
  for id in learner.goals { map.add_goal(id) }
  for at, sketch in sketches {
    // One entry is in the week of 3 March, and the other before it.
    hours = Hours.units(25 * ((sketch.logged else continue) + 1))
    for date in ["02-28", "03-03"] { log(edit map, "s{at}", hours, date: day(date)) }
  }

  map
}

// A plain model, which takes a skill's entries off one at a time.
pub fn modeled_left(map: SkillMap, practiced: Skill) -> Hours {
  var left: Hours = practiced.hours
  for _, entry in map.practice {
    if entry.skill == practiced.id { left -= entry.hours }
  }

  if left < 0 { 0 } else { left }
}

// The goal's first fork wastes 49 hours, and the rest make no difference.
pub fn slow_or_quick(even_forks: Int) -> SkillMap {
  var skills: List<Skill> = [skill("Slow", 50), skill("Quick", 1)], needs = "Slow|Quick"
  for n in 0..even_forks {
    skills.extend([skill("a{n}", 1), skill("b{n}", 1)])
    needs.add(" a{n}|b{n}")
  }

  var map = SkillMap("forks", "Forks", graph: graph_of(skills + [skill("Goal", 1, needs)]))
  map.add_goal("Goal")
  map
}

// Each of its skills needs the one before, and has too much to say.
pub fn wordy_map() -> SkillMap {
  words = " and so on".repeat(8)
  skills = List.filled_by(30, at => {
    sample.skill(
      "s{at}",
      "Step {at}{words}",
      1,
      if at == 0 { "" } else { "s{at - 1}" },
      words.repeat(4),
    )
  })

  sample.sample("Wordy", skills, known: [], goals: ["s29"])
}

// A small map that has every field that can be saved.
pub fn full_map() -> SkillMap {
  graph = graph_of([skill("Bread", 1), skill("Bun", 1), skill("Jam", 2, "Bread|Bun")])
  var map = SkillMap("toast", "Toast", graph: graph)
  map.set_known("Bun", true)
  map.add_goal("Jam")
  map.set_deadline("Jam", day("03-28"))
  log(edit map, "Bread", 0.5)
  map
}

// The text with `name` in place of each of its fields in turn, and then added before each. An
// entry's id isn't a field.
pub fn with_stray_field(text: Str, name: Str) -> List<Text> {
  var spoiled = List<Text>()
  for end in 0..text.size {
    if not text.bytes[end..].starts_with(`":`) { continue }
    start = text[..end].find_last('"') else panic("a field's name is in quotes")
    if text[end..].starts_with(`":{"skill"`) { continue }
    (before, quoted) = (text[..start], json.quote(name))
    spoiled.push(before + quoted + text[end + 1..])
    for value in ["null", "[]", "7"] { spoiled.push("{before}{quoted}:{value},{text[start..]}") }
  }

  spoiled
}

pub table Padding     | text: Str {
  space               | " "
  tab                 | "\t"
  no_break            | "\u{a0}"
  wide                | "\u{3000}"
  zero_width          | "\u{200b}"
  zero_width_no_break | "\u{feff}"
}

// A way to write a name that a reader would take for the same one.
pub data Disguise { before: List<Padding>, between: List<Padding>, after: List<Padding> }

pub fn padding(parts: [Padding]) -> Text { parts.map(part => part.text).join("") }

pub fn Disguise.of(self, name: Str) -> Text {
  unseen = padding(@between.filter(part => part is :zero_width | :zero_width_no_break))
  middle = name.replace(" ", "{padding(@between)} ").replace("e", "E{unseen}")
  padding(@before) + middle + padding(@after)
}

// Toast, whose goal Jam (2 h) needs Bread (1 h), written by hand with only the fields that it
// needs. The arguments go in unchecked, so that a test can break a rule.
pub fn toast_text(
  id: Str = "m",
  name: Str = "Toast",
  second_skill: Str = "Jam",
  goal: Str = "b",
) -> Text {
  skills = json.fill(
    `[{"id":"a","name":"Bread","hours":1},{"id":"b","name":?,"hours":2,"needs":[{"options":["a"],"chosen":"a"}]}]`,
    second_skill,
  )

  json.fill(
    `{"id":?,"name":?,"graph":{"skills":[]},"goals":[{"skill":?,"color":1}]}`,
    id,
    name,
    goal,
  ).replace("[]", skills)
}

// What's saved, with these texts as its maps.
pub fn library_text(maps: [Text]) -> Text { `{"maps":[` + maps.join(",") + "]}" }
