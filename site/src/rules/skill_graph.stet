import json { Json }
import ./skill { Skill, SkillId }

// The skills of a map, kept in an order in which each comes after all that it builds on. So no
// skill can need itself, however indirectly, or need one that isn't there.
pub type SkillGraph { pub readonly skills: List<Skill> }
  claim are_distinct(@skills)
  claim needs_come_first(@skills)

pub SkillGraph is Json

pub fn are_distinct(skills: [Skill]) -> Bool {
  claim result == every later in 0..skills.size {
    every earlier in 0..later { skills[earlier].id != skills[later].id }
  }

  for at, skill in skills {
    if has_skill(skills[..at], skill.id) { return false }
  }

  true
}

pub fn needs_come_first(skills: [Skill]) -> Bool {
  claim result == every at in 0..skills.size { can_follow(skills[..at], skills[at]) }

  for at, skill in skills {
    if not can_follow(skills[..at], skill) { return false }
  }

  true
}

pub fn has_skill(skills: [Skill], id: SkillId) -> Bool { skills.any(skill => skill.id == id) }

pub fn can_follow(earlier: [Skill], skill: Skill) -> Bool {
  skill.needs.all(need => need.options.all(option => has_skill(earlier, option)))
}

pub fn SkillGraph.new() -> SkillGraph { SkillGraph { skills: [] } }

// Puts the skills in order, moving only those that have to wait for another. Returns none if they
// need each other in a circle, need one that's missing, or share an id.
pub fn SkillGraph.of(skills: [Skill]) -> SkillGraph? {
  claim if result is some(graph) { is_permutation(graph.skills, skills) }

  var placed = List<Skill>(), waiting: List<Skill> = skills
  while not waiting.is_empty() {
    invariant is_permutation(placed + waiting, skills)

    next = waiting.remove(try waiting.find_where(skill => can_follow(placed, skill)))
    if has_skill(placed, next.id) { return none }
    placed.push(next)
  }

  SkillGraph { skills: placed }
}

pub fn SkillGraph.get(self, id: SkillId) -> read Skill? {
  @skills.first_where(skill => skill.id == id)
}

// The skills that build directly on this one.
pub fn SkillGraph.opened_by(self, id: SkillId) -> List<Skill> {
  claim every skill: Skill {
    result.has(skill) == (@skills.has(skill) and any need in skill.needs { need.options.has(id) })
  }

  @skills.filter(skill => skill.builds_on(id))
}

// This skill and all that build on it, however indirectly. It can't come to need any of them.
pub fn SkillGraph.downstream_of(self, id: SkillId) -> Set<SkillId> {
  var found = Set.of([id])
  for skill in @skills {
    if skill.needs.any(need => need.options.any(option => found.has(option))) {
      found.add(skill.id)
    }
  }

  found
}

// Adds a skill, or replaces the one with its id. Returns none if its needs can't be put before it.
pub fn SkillGraph.with_skill(self, skill: Skill) -> SkillGraph? {
  claim if result is some(graph) {
    graph.skills.has(skill)
      and every other in @skills { other.id == skill.id or graph.skills.has(other) }
      and every other in graph.skills { other == skill or @skills.has(other) }
  }

  var skills = copy @skills
  if skills.find_where(other => other.id == skill.id) is some(at) {
    skills[at] = skill
  } else {
    skills.push(skill)
  }

  SkillGraph.of(skills)
}

pub fn SkillGraph.rename(edit self, at: Int, take name: Text) {
  require 0 <= at < @skills.size

  @skills[at].name = name
}

// Deletes a skill, and every mention of it in another's needs.
pub fn SkillGraph.without(self, id: SkillId) -> SkillGraph {
  claim result.skills == @skills.filter(skill => skill.id != id).map(skill => skill.without(id))
  claim every skill in result.skills { skill.id != id and not skill.builds_on(id) }

  // No other skill is lost, and one that didn't build on it isn't touched.
  claim every skill in @skills { skill.id == id or has_skill(result.skills, skill.id) }
  claim every skill in @skills {
    skill.id == id or skill.builds_on(id) or result.skills.has(skill)
  }

  var skills = List<Skill>()
  for skill in @skills {
    if skill.id != id { skills.push(skill.without(id)) }
  }

  SkillGraph { skills }
}

// One way through a fork: `option`, for the need at position `need` of `skill`.
pub data Branch { skill: SkillId, need: Int, option: SkillId }

// The same skills in the same order, which differ at most in the branches that they've chosen.
pub spec fn differ_only_in_branches(before: [Skill], after: [Skill]) -> Bool {
  after.size == before.size and every at, skill in before {
    after[at] == Skill { ..skill, needs: after[at].needs }
      and after[at].needs.size == skill.needs.size
      and every place, need in skill.needs { after[at].needs[place].options == need.options }
  }
}

// Each fork that one of the branches goes through has taken one, and nothing else has changed.
pub spec fn only_takes(branches: [Branch], before: [Skill], after: [Skill]) -> Bool {
  differ_only_in_branches(before, after) and every at, skill in before {
    every place, need in skill.needs {
      chosen = after[at].needs[place].chosen
      if any option in need.options { is_among(branches, skill.id, place, option) } {
        is_among(branches, skill.id, place, chosen)
      } else {
        chosen == need.chosen
      }
    }
  }
}

spec fn is_among(branches: [Branch], skill: SkillId, need: Int, option: SkillId) -> Bool {
  any branch in branches {
    branch.skill == skill and branch.need == need and branch.option == option
  }
}

// A branch that's no longer there changes nothing.
pub fn SkillGraph.choose(edit self, branch: Branch) {
  claim only_takes([branch], old @skills, @skills)

  at = @skills.find_where(skill => skill.id == branch.skill) else return
  need = @skills[at].needs.get(branch.need) else return
  @skills[at].needs[branch.need] = need.choosing(branch.option)
}
