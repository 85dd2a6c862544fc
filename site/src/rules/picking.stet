// Picks a branch on the newest map, which may not be the one that the page showed.
import ./skill { Need, Skill, SkillId }
import ./skill_graph { Branch, only_takes }
import ./skill_map { SkillMap }

// A press on `option`, in the need at position `need` of a skill as it was shown.
pub data Pick { shown: Skill, need: Int, option: SkillId }
  where 0 <= need < shown.needs.size and shown.needs[need].is_fork()

// The order of the plain prerequisites doesn't count, and nor does that of a fork's branches.
spec fn have_same_needs(one: Skill, other: Skill) -> Bool {
  one.required().sorted() == other.required().sorted()
    and one.forks().size == other.forks().size
    and every at, fork in one.forks() {
      fork.options.sorted() == other.forks()[at].options.sorted()
    }
}

// Two forks may have the same options, so it also has to come after as many others.
spec fn Pick.was_made_in(self, needs: [Need], place: Int) -> Bool {
  needs[place].options.sorted() == @shown.needs[@need].options.sorted()
    and needs[..place].count(it => it.is_fork()) == @shown.needs[..@need].count(it => it.is_fork())
}

// Returns whether it was made.
pub fn Pick.make(self, edit map: SkillMap) -> Bool {
  spec found = (old map).graph.get(@shown.id)

  claim result == (found is some(latest) and have_same_needs(latest, @shown))
  claim identical(map, old map) or result

  // The fork that was picked in is switched, and no other.
  claim if result and found is some(latest) {
    any place in 0..latest.needs.size {
      taken = Branch { skill: @shown.id, need: place, option: @option }
      @was_made_in(latest.needs, place)
        and only_takes([taken], old map.graph.skills, map.graph.skills)
    }
  }

  map.choose([Branch { skill: @shown.id, need: @need, option: @option }])
  true
}
