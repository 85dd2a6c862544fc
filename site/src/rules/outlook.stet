// What knowing one skill would do for another, which it opens up.
import ./skill { Skill, SkillId }
import ./skill_map { SkillMap }

pub type Outlook = known | within_reach | comes_within_reach | needs_more(count: Int)

// How `next` stands once `learned` is known too. Needs with the same options count once, but others
// count apart even if one skill would meet them all.
pub fn outlook_of(map: SkillMap, next: Skill, learned: SkillId) -> Outlook {
  spec would_be_prepared = every need in next.needs {
    any option in need.options { option == learned or map.known.has(option) }
  }

  claim (result is :known) == map.known.has(next.id)
  claim (result is :within_reach) == next.is_within_reach(map.known)
  claim (result is :needs_more(_)) == (not map.known.has(next.id) and not would_be_prepared)

  match map.standing_of(next) {
    :known => :known
    :within_reach => :within_reach
    :later => {
      unmet =
        next.needs.filter(need => not need.is_met(map.known) and not need.options.has(learned))
      if unmet.is_empty() { return :comes_within_reach }
      :needs_more(Set.of(unmet.map(need => need.options.sorted())).size)
    }
  }
}
