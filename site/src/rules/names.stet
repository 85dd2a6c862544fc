// People tell skills and maps apart by their names, so none may be blank, and no two skills of a
// map may have the same one.
import text_search
import unicode
import ./skill { Skill }
import ./skill_graph { SkillGraph }

pub type MapName = Text where not is_blank(it), "Give the map a name."

pub fn is_blank(name: Str) -> Bool { unicode.trim(without_zero_width(name)).is_empty() }

// Two names are the same if they have the same key. A run of white space counts as one space.
//
// This doesn't call single_spaced, since saved maps are checked with it, and so saved/ has a copy
// of its body. Stet can't prove that old maps still open after even that change. The claim in
// single_spaced keeps the two in step.
pub fn name_key(name: Str) -> Text {
  unicode.name_key(unicode.words(without_zero_width(name)).join(" "))
}

// A search looks for part of a name, whatever its case, accents or extra spaces.
pub fn is_found_by(name: Str, typed: Str) -> Bool {
  text_search.contains(single_spaced(name), single_spaced(typed))
}

fn single_spaced(name: Str) -> Text {
  claim unicode.name_key(result) == name_key(name)  // It's spaced just as it is to be compared.

  unicode.words(without_zero_width(name)).join(" ")
}

fn without_zero_width(name: Str) -> Text { name.replace("\u{200b}", "").replace("\u{feff}", "") }

pub spec fn have_own_names(skills: [Skill]) -> Bool {
  every later, skill in skills {
    not is_blank(skill.name)
      and every earlier in 0..later { name_key(skills[earlier].name) != name_key(skill.name) }
  }
}

// Numbers each skill whose name is blank, or is that of an earlier one.
pub fn mend_names(edit graph: SkillGraph) {
  spec before = old graph.skills

  claim have_own_names(graph.skills) and differ_only_in_names(before, graph.skills)
  claim if have_own_names(before) { graph.skills == before }

  var taken = Set<Text>()
  for at in 0..graph.skills.size {
    invariant differ_only_in_names(before, graph.skills) and have_own_names(graph.skills[..at])
    invariant if have_own_names(before) { graph.skills == before }
    invariant every folded: Text {
      taken.has(folded) == any earlier in 0..at { name_key(graph.skills[earlier].name) == folded }
    }

    name = graph.skills[at].name
    if is_blank(name) or not taken.add(name_key(name)) {
      graph.rename(at, numbered(graph.skills, at))
      taken.add(name_key(graph.skills[at].name))
    }
  }
}

pub spec fn differ_only_in_names(before: [Skill], after: [Skill]) -> Bool {
  after.size == before.size
    and every at, skill in before { after[at] == Skill { ..skill, name: after[at].name } }
}

fn is_free(name: Str, skills: [Skill]) -> Bool {
  folded = name_key(name)
  not is_blank(name) and skills.all(skill => name_key(skill.name) != folded)
}

// Adds the skill's place on the map to its name, and stars if another skill has even that name.
fn numbered(skills: [Skill], at: Int) -> Text {
  proved require 0 <= at < skills.size
  claim is_free(result, skills)

  stem = if is_blank(skills[at].name) { "Unnamed skill" } else { unicode.trim(skills[at].name) }
  var name = "{stem} {at + 1}"
  while not is_free(name, skills) { name.add("*") }
  name
}
