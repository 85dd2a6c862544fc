// Looks for branches that would shorten the plan. The cheapest branch of each fork by itself won't
// do, since a dear one may be free once something else needs it, so this tries combinations.
import ./best_switch { best_switch }
import ./calendar { Calendar }
import ./hours { Hours }
import ./plan { Plan }
import ./practice { Progress }
import ./skill { Need, Skill, SkillId }
import ./skill_graph { Branch }
import ./skill_map { SkillMap }

// The combinations can be countless, so the search settles for the best that it has by then.
const most_tries = 2000

pub data Shortcut { branches: List<Branch>, hours_saved: Hours }

// Even if it's cut short, no switch of a single fork saves more than its offer.
pub data Search { offer: Shortcut?, is_cut_short: Bool }

// A goal that a shortcut would put off, and the week that it would then be reached in.
pub data Delay { key goal: SkillId, week: Int }

// A set of skills to learn, and those of their needs that may still be unmet.
data Attempt { skills: Set<SkillId>, open: List<Need>, hours: Hours }

// What the plan would be with these branches taken.
fn plan_with(map: SkillMap, branches: [Branch]) -> Plan {
  var trial = copy map
  trial.choose(branches)
  trial.plan()
}

// What taking a branch would add to the plan, or take from it if that's negative. A skill that's on
// no route is weighed as if it were a goal, since otherwise all of its branches would look free.
pub fn extra_hours(map: SkillMap, branch: Branch) -> Hours {
  var aiming = copy map
  aiming.add_goal(branch.skill)
  plan_with(aiming, [branch]).hours - aiming.plan().hours
}

pub fn find_shortcut(map: SkillMap, tries: Int = most_tries) -> Search {
  claim if result.offer is some(offer) {
    offer.hours_saved > 0
      and plan_with(map, offer.branches).hours.units
        == map.plan().hours.units - offer.hours_saved.units
  }

  hours = map.plan().hours
  (cheapest, is_cut_short) = cheapest_skills(map, to_beat: hours, tries: tries)
  var best = Shortcut { branches: [], hours_saved: 0 }
  if cheapest is some(kept) { best = priced(needed_branches(map, kept), map, hours) }
  if is_cut_short and best_switch(map) is some(branch) {
    single = priced([branch], map, hours)
    if single.hours_saved > best.hours_saved { best = single }
  }

  Search { offer: if best.hours_saved > 0 { best } else { none }, is_cut_short }
}

// Returns whether it was taken. The map may have changed since the offer was made.
pub fn take_shortcut(edit map: SkillMap, offer: Shortcut) -> Bool {
  spec promised = (old map).plan().hours.units - offer.hours_saved.units

  claim result == (plan_with(old map, offer.branches).hours.units == promised)
  claim if result { map.plan().hours.units == promised } else { identical(map, old map) }

  if priced(offer.branches, map, map.plan().hours) != offer { return false }
  map.choose(offer.branches)
  true
}

// A shorter plan can still put a goal off, by moving a later goal's steps ahead of it.
pub fn delays(map: SkillMap, offer: Shortcut, weeks: Calendar) -> List<Delay> {
  claim every delay: Delay {
    result.has(delay)
      == (map.goal_ids().has(delay.goal)
        and weeks.last_week_of(plan_with(map, offer.branches), delay.goal) == delay.week
        and weeks.last_week_of(map.plan(), delay.goal) is some(was)
        and was < delay.week)
  }

  (now, shorter) = (map.plan(), plan_with(map, offer.branches))
  map.goal_ids().filter_map(goal => {
    week = try weeks.last_week_of(shorter, goal)
    if week > (try weeks.last_week_of(now, goal)) { Delay { goal, week } } else { none }
  })
}

fn priced(branches: [Branch], map: SkillMap, hours_now: Hours) -> Shortcut {
  Shortcut { branches, hours_saved: hours_now - plan_with(map, branches).hours }
}

// A search that's cut short may keep skills that the plan won't use. Their forks are left alone.
fn needed_branches(map: SkillMap, kept: Set<SkillId>) -> List<Branch> {
  found = branches_into(map, kept)
  shorter = plan_with(map, found)
  found.filter(branch => shorter.has(branch.skill))
}

// The skills of the shortest plan that was found, along with those that are known, and whether any
// combinations were left untried.
fn cheapest_skills(map: SkillMap, to_beat: Hours, tries: Int) -> (Set<SkillId>?, Bool) {
  skills = Map.of(map.graph.skills, skill => (skill.id, skill))
  progress = map.progress()
  goals = map.goal_ids().filter(id => skills.has(id)).map(id => Need.any_of([id]))
  var attempts: List<Attempt> = [Attempt { skills: map.known, open: goals, hours: 0 }]
  var best: Attempt? = none
  for _ in 0..tries {
    var attempt = attempts.pop() else break
    fork = attempt.advance_to_fork(skills, progress)
    if attempt.hours >= (best?.hours else to_beat) { continue }
    options = fork?.options else {
      best = attempt
      continue
    }

    for option in reverse options {
      var next = copy attempt
      next.learn(skills[option], progress)
      attempts.push(next)
    }
  }

  (best?.skills, not attempts.is_empty())
}

// Learns all that there's no choice about, and returns a fork that's still unmet, if there is one.
fn Attempt.advance_to_fork(edit self, skills: Map<SkillId, Skill>, progress: Progress) -> Need? {
  var forks = List<Need>()
  while @open.pop() is some(need) {
    if need.is_met(@skills) { continue }
    if need.is_fork() { forks.push(need) } else { @learn(skills[need.chosen], progress) }
  }

  @open = forks.filter(fork => not fork.is_met(@skills))
  @open.pop()
}

fn Attempt.learn(edit self, skill: Skill, progress: Progress) {
  @skills.add(skill.id)
  @open.extend(skill.needs)
  @hours += progress.hours_left(skill)
}

// The changes that keep the plan inside these skills. A branch that's inside already is left alone.
fn branches_into(map: SkillMap, kept: Set<SkillId>) -> List<Branch> {
  var branches = List<Branch>()
  for skill in map.graph.skills {
    if map.known.has(skill.id) or not kept.has(skill.id) { continue }
    for at, need in skill.needs {
      if need.is_met(map.known) or kept.has(need.chosen) { continue }
      option = need.options.first_where(id => kept.has(id)) else panic("the search met every need")
      branches.push(Branch { skill: skill.id, need: at, option })
    }
  }

  branches
}
