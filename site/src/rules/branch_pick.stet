// Picks a branch on the newest map, which may not be the one that the page showed.
import ./skill { Need, Skill, SkillId }
import ./skill_graph { Branch, only_takes }
import ./skill_map { SkillMap }

// A press on `option`, in the need at position `need` of a skill as it was shown.
pub data Pick { shown: Skill, need: Int, option: SkillId }
  where 0 <= need < shown.needs.size and shown.needs[need].is_fork()

// The order of the plain prerequisites doesn't count, and nor does that of a fork's branches.
spec fn have_same_needs(one: Skill, other: Skill) -> Bool {
  one.required().sorted() == other.required().sorted()
    and one.forks().size == other.forks().size
    and every at, fork in one.forks() {
      fork.options.sorted() == other.forks()[at].options.sorted()
    }
}

// Two forks may have the same options, so it also has to come after as many others.
spec fn Pick.was_made_in(self, needs: [Need], place: Int) -> Bool {
  needs[place].options.sorted() == @shown.needs[@need].options.sorted()
    and needs[..place].count(it => it.is_fork()) == @shown.needs[..@need].count(it => it.is_fork())
}

// Returns whether it was made.
pub fn Pick.make(self, edit map: SkillMap) -> Bool {
  spec found = (old map).graph.get(@shown.id)

  claim result == (found is some(latest) and have_same_needs(latest, @shown))
  claim result == (@branch_in(old map) is not none)
  claim result or identical(map, old map)
  claim map.id == old map.id and map.name == old map.name and map.known == old map.known
  claim map.goals == old map.goals and map.weekly_hours == old map.weekly_hours
  claim map.practice == old map.practice

  // The fork that was picked in is switched, and no other.
  claim if result and found is some(latest) {
    any place in 0..latest.needs.size {
      taken = Branch { skill: @shown.id, need: place, option: @option }
      @was_made_in(latest.needs, place)
        and only_takes([taken], old map.graph.skills, map.graph.skills)
    }
  }

  map.choose([@branch_in(map) else return false])
  true
}

// Any save in the editor may move a fork among its skill's needs, but not among its forks.
pub fn Pick.branch_in(self, map: SkillMap) -> Branch? {
  spec found = map.graph.get(@shown.id)

  claim (result is not none) == (found is some(latest) and have_same_needs(latest, @shown))
  claim if result is some(branch) and found is some(latest) {
    branch.skill == @shown.id
      and branch.option == @option
      and 0 <= branch.need < latest.needs.size
      and @was_made_in(latest.needs, branch.need)
  }

  latest = try map.graph.get(@shown.id)
  if latest.required().sorted() != @shown.required().sorted() { return none }
  if alternatives(latest) != alternatives(@shown) { return none }

  proof fork_is_listed(@shown, @need)
  place = place_of_fork(latest.needs, @shown.needs[..@need].count(it => it.is_fork()))
  proof fork_is_listed(latest, place)
  Branch { skill: @shown.id, need: place, option: @option }
}

fn alternatives(skill: Skill) -> List<List<SkillId>> {
  skill.forks().map(fork => fork.options.sorted())
}

fn place_of_fork(needs: [Need], forks_before: Int) -> Int {
  proved require 0 <= forks_before < needs.count(it => it.is_fork())
  claim 0 <= result < needs.size and needs[result].is_fork()
  claim needs[..result].count(it => it.is_fork()) == forks_before

  var passed = 0
  for place, need in needs {
    if not need.is_fork() { continue }
    if passed == forks_before { return place }
    passed += 1
  }

  panic("there are that many forks")
}

proof fn fork_is_listed(skill: Skill, place: Int) {
  require 0 <= place < skill.needs.size and skill.needs[place].is_fork()
  claim skill.forks().get(skill.needs[..place].count(it => it.is_fork())) == skill.needs[place]

  prove skill.needs == skill.needs[..place] + [skill.needs[place]] + skill.needs[place + 1..]
}
