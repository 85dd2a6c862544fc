import json { Json }
import ./hours { SkillHours }

pub type SkillId = Text

// One requirement of a skill, which any one of its options satisfies. With a single option it's a
// plain prerequisite. With several it's a fork, and `chosen` is the branch that the plan takes.
pub data Need is Json { options: List<SkillId>, chosen: SkillId } where options.has(chosen)

// A skill can be learned once all of its needs are met.
pub data Skill is Json {
  key id: SkillId,
  name: Text,
  hours: SkillHours,
  note: Text = "",
  needs: List<Need> = [],
}

// A need that starts out on its first option.
pub fn Need.any_of(options: [SkillId]) -> Need {
  require not options.is_empty()

  Need { options, chosen: options[0] }
}

pub fn Need.is_fork(self) -> Bool { @options.size > 1 }

pub fn Need.is_met(self, known: Set<SkillId>) -> Bool {
  claim result == any option in @options { known.has(option) }

  @options.any(option => known.has(option))
}

// Its plain prerequisites, each once. A fork that loses its other options may repeat one.
pub fn Skill.required(self) -> List<SkillId> {
  claim every id: SkillId {
    result.has(id) == any need in @needs { need.options == [id] }
  }

  Set.of(@needs.filter(need => not need.is_fork()).map(need => need.chosen)).keys()
}

pub fn Skill.forks(self) -> List<Need> {
  claim every need: Need {
    result.has(need) == (@needs.has(need) and need.options.size >= 2)
  }

  @needs.filter(need => need.is_fork())
}

// Whether `id` is a prerequisite of this skill, or one of the alternatives for one.
pub fn Skill.builds_on(self, id: SkillId) -> Bool { @needs.any(need => need.options.has(id)) }

// Whether someone could start on this skill today.
pub fn Skill.is_within_reach(self, known: Set<SkillId>) -> Bool {
  spec is_prepared = every need in @needs {
    any option in need.options { known.has(option) }
  }

  claim result == (is_prepared and not known.has(@id))

  not known.has(@id) and @needs.all(need => need.is_met(known))
}

// What's left of a need once a skill is deleted, or none if that was its only option.
pub fn Need.without(self, id: SkillId) -> Need? {
  claim (result is none) == every option in @options { option == id }
  claim if result is some(left) {
    left.options == @options.filter(option => option != id)
      and left.chosen == if @chosen == id { left.options[0] } else { @chosen }
  }

  options = @options.filter(option => option != id)
  if options.is_empty() { return none }
  if @chosen == id { Need.any_of(options) } else { Need { options, chosen: @chosen } }
}

// What's left of a skill once another is deleted.
pub fn Skill.without(self, id: SkillId) -> Skill {
  claim result == Skill { ..self, needs: result.needs }
  claim result.needs == @needs.filter_map(need => need.without(id))

  // A need that had nothing to do with the deleted skill isn't lost or changed.
  claim every need in @needs { need.options.has(id) or result.needs.has(need) }
  claim @builds_on(id) or result == self

  Skill { ..self, needs: @needs.filter_map(need => need.without(id)) }
}

// Takes another branch. An id that isn't one of the options changes nothing.
pub fn Need.choosing(self, id: SkillId) -> Need {
  Need { options: @options, chosen: if @options.has(id) { id } else { @chosen } }
}
