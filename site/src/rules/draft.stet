// A skill as the editor holds it, and what it takes for that to be saved.
import unicode
import ./hours { plain_number, read_hours }
import ./names { have_own_names, is_blank, name_key }
import ./skill { Need, Skill, SkillId }
import ./skill_graph { SkillGraph, has_skill }
import ./skill_map { SkillMap }

// One of the editor's fields of needs: the skills in it, and the search that's still typed there.
pub data NeedField { ids: List<SkillId> = [], typed: Text = "" }

pub data SkillDraft {
  id: SkillId,
  name: Text = "",
  hours: Text = "",
  note: Text = "",
  required: NeedField = NeedField {},
  forks: List<NeedField> = [],  // A fork can be emptied, but keeps its place. New ones go last.
  original: Skill? = none,      // This is the skill as it was when the editor was opened.
  needed_by: SkillId? = none,   // Saving makes the draft a prerequisite of this skill.
}

pub table Problem | message: Str {
  no_name         | "Give the skill a name."
  name_taken      | "Another skill on this map has that name."
  bad_hours       | "Give the hours as a number from 0.01 to 10000, such as 4 or 1.5."
  unpicked        | "A prerequisite was typed but not picked. Pick it from the list, or clear it."
  bad_needs       | "One of the skills that it needs has been deleted, or now builds on this one."
}

pub fn SkillDraft.of(skill: Skill) -> SkillDraft {
  SkillDraft {
    id: skill.id,
    name: skill.name,
    hours: plain_number(skill.hours),
    note: skill.note,
    required: NeedField { ids: skill.required() },
    forks: skill.forks().map(fork => NeedField { ids: fork.options }),
    original: skill,
  }
}

// Another tab may have changed the skill while the editor was open. Each part that was left alone
// here takes its latest value, so that saving doesn't take that change back. The needs are one
// part, since a deletion can turn a fork into a plain need.
fn SkillDraft.caught_up(self, graph: SkillGraph) -> SkillDraft {
  claim result.id == @id and result.needed_by == @needed_by
  claim if @original is none or graph.get(@id) is none or graph.get(@id) == @original {
    result == self
  }

  // Nothing that was changed in the editor is lost.
  claim if @original is some(skill) {
    was = SkillDraft.of(skill)
    (@name == was.name or result.name == @name)
      and (@hours == was.hours or result.hours == @hours)
      and (@note == was.note or result.note == @note)
      and ((@required == was.required and @forks == was.forks)
        or (result.required == @required and result.forks == @forks))
  }

  opened = SkillDraft.of(@original else return self)
  latest = SkillDraft.of(graph.get(@id) else return self)
  are_needs_untouched = @required == opened.required and @forks == opened.forks
  SkillDraft {
    ..if are_needs_untouched { latest } else { self },
    id: @id,
    needed_by: @needed_by,
    name: if @name == opened.name { latest.name } else { @name },
    hours: if @hours == opened.hours { latest.hours } else { @hours },
    note: if @note == opened.note { latest.note } else { @note },
  }
}

// The first skill of a new map becomes its goal.
pub fn SkillDraft.save(self, edit map: SkillMap) fails Problem {
  spec current = @caught_up(old map.graph)

  claim if fails { identical(map, old map) } else { map.graph == current.saved_in(old map.graph) }
  claim map.id == old map.id and map.name == old map.name
  claim map.known == old map.known and map.weekly_hours == old map.weekly_hours
  claim map.practice == old map.practice
  claim if succeeds and (old map.graph.skills).is_empty() {
    map.goals.size == 1 and map.goals[0].skill == @id
  } else {
    map.goals == old map.goals
  }

  is_first = map.graph.skills.is_empty()
  map.set_graph(@caught_up(map.graph).saved_in(map.graph))
  if is_first { map.add_goal(@id) }
}

// The graph with this draft saved in it.
pub fn SkillDraft.saved_in(self, graph: SkillGraph) -> SkillGraph fails Problem {
  spec earlier = @earlier_forks(graph)

  claim if succeeds and @needed_by != @id {
    any saved in result.skills { @is_saved_as(saved, earlier) }
  }

  claim if succeeds and have_own_names(graph.skills) { have_own_names(result.skills) }
  claim if succeeds {
    every other in graph.skills { has_skill(result.skills, other.id) }
  }

  // No other skill is added, lost or changed, but for one more need in the skill that it's for.
  claim if succeeds {
    every saved in result.skills { saved.id == @id or has_skill(graph.skills, saved.id) }
  }

  claim if succeeds {
    every other in graph.skills {
      other.id == @id
        or if other.id == @needed_by {
          any saved in result.skills { also_needs(saved, other, @id) }
        } else {
          result.skills.has(other)
        }
    }
  }

  skill = Skill {
    id: @id,
    name: @checked_name(graph),
    hours: read_hours(@hours) else fail Problem.bad_hours,
    note: unicode.trim(@note),
    needs: @needs(earlier: @earlier_forks(graph)),
  }

  if (@forks + [@required]).any(field => not field.typed.is_blank()) { fail Problem.unpicked }
  saved = graph.with_skill(skill) else fail Problem.bad_needs
  next_id = @needed_by else return saved
  next = saved.get(next_id) else return saved
  linked = Skill { ..next, needs: next.needs + [Need.any_of([@id])] }
  saved.with_skill(linked) else fail Problem.bad_needs
}

spec fn SkillDraft.is_saved_as(self, skill: Skill, earlier: [Need]) -> Bool {
  skill.id == @id
    and skill.name == unicode.trim(@name)
    and skill.hours == read_hours(@hours)
    and skill.note == unicode.trim(@note)
    and @asks_for(skill.needs, earlier)
}

// The needs are the plain ones and then the forks that aren't empty, just as they were entered.
// Each fork is on the branch that it had earlier, or on its first if it's new or has lost that
// branch.
spec fn SkillDraft.asks_for(self, needs: [Need], earlier: [Need]) -> Bool {
  needs.size == @place_of_fork(@forks.size)
    and every at, id in @required.ids { needs[at].options == [id] }
    and every at, field in @forks {
      field.ids.is_empty() or is_fork_for(needs[@place_of_fork(at)], field.ids, earlier.get(at))
    }
}

spec fn SkillDraft.place_of_fork(self, at: Int) -> Int {
  @required.ids.size + @forks[..at].count(field => not field.ids.is_empty())
}

spec fn is_fork_for(need: Need, options: [SkillId], earlier: Need?) -> Bool {
  chosen = if earlier is some(fork) and options.has(fork.chosen) { fork.chosen } else { options[0] }
  need.options == options and need.chosen == chosen
}

spec fn also_needs(after: Skill, before: Skill, id: SkillId) -> Bool {
  after == Skill { ..before, needs: after.needs }
    and after.needs == before.needs + [Need { options: [id], chosen: id }]
}

fn SkillDraft.checked_name(self, graph: SkillGraph) -> Text {
  name = unicode.trim(@name)
  if is_blank(name) { fail Problem.no_name }
  folded = name_key(name)
  if graph.skills.any(other => other.id != @id and name_key(other.name) == folded) {
    fail Problem.name_taken
  }

  name
}

// The forks that this draft's own were made from. Another tab may have picked a branch since, which
// counts unless the forks' options have changed too, as there's then no telling which is which.
fn SkillDraft.earlier_forks(self, graph: SkillGraph) -> List<Need> {
  latest = graph.get(@id)?.forks() else []
  original = @original?.forks() else []
  are_same = latest.map(fork => fork.options) == original.map(fork => fork.options)
  if are_same { latest } else { original }
}

// A fork keeps the branch that was chosen before the edit, if it still has that branch. Forks are
// matched by their places, since two of them may have the same options.
fn SkillDraft.needs(self, earlier: [Need]) -> List<Need> {
  claim @asks_for(result, earlier)

  var needs = @required.ids.map(id => Need.any_of([id]))
  for at, field in @forks {
    if field.ids.is_empty() { continue }
    fork = Need.any_of(field.ids)
    needs.push(if at < earlier.size { fork.choosing(earlier[at].chosen) } else { fork })
  }

  needs
}

// The skills that it could need without making a circle.
pub fn SkillDraft.candidates(self, graph: SkillGraph) -> List<Skill> {
  downstream = graph.downstream_of(@needed_by else @id)
  graph.skills.filter(skill => not downstream.has(skill.id))
}

// Whatever else is edited, forks that are left alone stay on their branches, however they overlap.
pub proof fn editing_switches_no_fork(graph: SkillGraph, skill: Skill, draft: SkillDraft) {
  require graph.skills.has(skill) and draft.id == skill.id and draft.needed_by is none
  require draft.forks == SkillDraft.of(skill).forks
  require draft.original == SkillDraft.of(skill).original

  claim if draft.saved_in(graph) returns saved {
    any edited in saved.skills { edited.id == skill.id and edited.forks() == skill.forks() }
  }

  prove every edited: Skill {
    if draft.asks_for(edited.needs, skill.forks()) { edited.forks() == skill.forks() }
  } by {
    keeps_forks(draft, edited, skill.forks())
  }
}

proof fn keeps_forks(draft: SkillDraft, edited: Skill, forks: [Need]) {
  require draft.asks_for(edited.needs, forks) and draft.forks.size == forks.size
  require every at, fork in forks { fork.is_fork() and draft.forks[at].ids == fork.options }
  claim edited.forks() == forks

  spec plain = draft.required.ids.size
  prove edited.needs == edited.needs[..plain] + forks
}
