import json { Json }
import time { Date }
import ./hours { EntryHours, Hours }
import ./skill { Skill, SkillId }

// Two entries may be just alike, so each is kept under an id of its own.
pub type EntryId = Text

pub data Entry is Json { skill: SkillId, date: Date, hours: EntryHours }

// The hours that have been logged on each skill. They're added up once, since a search for a
// shortcut asks for them thousands of times.
pub type Progress { logged: Map<SkillId, Hours> }
  claim every _, hours in @logged { hours >= 0 }

pub spec fn units_logged(entries: [Entry], id: SkillId) -> Int {
  entries.sum(entry => if entry.skill == id { entry.hours.units } else { 0 })
}

pub fn Progress.new(entries: [Entry]) -> Progress {
  claim every id: SkillId { result.logged_on(id).units == units_logged(entries, id) }
  claim every id: SkillId {
    result.is_started(id) == any entry in entries { entry.skill == id }
  }

  var logged = Map<SkillId, Hours>()
  for entry in entries { logged.get_or_insert(entry.skill, 0) += entry.hours }
  Progress { logged }
}

pub fn Progress.logged_on(self, id: SkillId) -> Hours { @logged.get(id) else 0 }

// Whether the skill has any entry, even if it's known by now.
pub fn Progress.is_started(self, id: SkillId) -> Bool { @logged_on(id) > 0 }

pub fn Progress.started_among(self, skills: [Skill]) -> Set<SkillId> {
  claim every skill in skills { result.has(skill.id) == @is_started(skill.id) }

  Set.of(skills.map(skill => skill.id).filter(id => @is_started(id)))
}

pub fn Progress.hours_left(self, skill: Skill) -> Hours {
  claim result.units == max(skill.hours.units - @logged_on(skill.id).units, 0)

  // Practice never adds work, and too much of it isn't taken off anything else.
  claim 0 <= result <= skill.hours

  Hours.units(max(skill.hours.units - @logged_on(skill.id).units, 0))
}

pub fn Progress.total_left(self, skills: [Skill]) -> Hours {
  Hours.units(skills.sum(skill => @hours_left(skill).units))
}
