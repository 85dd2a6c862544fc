// An entry as its form holds it, and what it takes for that to be logged.
import time { Date }
import ./hours { EntryHours, read_hours }
import ./practice { Entry, EntryId }
import ./skill { SkillId }
import ./skill_graph { has_skill }
import ./skill_map { SkillMap }

pub data EntryDraft { id: EntryId, skill: SkillId, hours: Text = "", date: Date? }

pub table EntryProblem | message: Str {
  bad_hours            | "Give the hours as a number from 0.01 to 24, with two decimals at most."
  no_date              | "Give the date of the practice."
  future_date          | "That date is in the future. Give today's or an earlier one."
  no_skill             | "Another tab has deleted this skill."
}

pub fn EntryDraft.log(self, edit map: SkillMap, today: Date) fails EntryProblem {
  require not map.practice.has(@id)

  claim succeeds
    == (has_skill(old map.graph.skills, @skill)
      and read_hours(@hours) is some(typed)
      and typed <= 24
      and @date is some(day)
      and day.day_number() <= today.day_number())
  claim if fails {
    identical(map, old map)
  } else {
    map.practice.get(@id) is some(entry)
      and entry.skill == @skill
      and entry.date == @date
      and entry.hours.units == read_hours(@hours)?.units
      and map.practice.values() == (old map.practice).values() + [entry]
  }

  // No skill becomes known, and no branch or goal changes.
  claim map.known == old map.known and map.graph == old map.graph and map.goals == old map.goals

  hours = EntryHours.of(read_hours(@hours) else fail EntryProblem.bad_hours)
    else fail EntryProblem.bad_hours
  date = @date else fail EntryProblem.no_date
  if date > today { fail EntryProblem.future_date }
  if not has_skill(map.graph.skills, @skill) { fail EntryProblem.no_skill }
  map.add_entry(@id, Entry { skill: @skill, date, hours })
}
