// Brings started steps to the front of the study order, or as near to it as the plan's rules allow.
import ./plan { Route, has_no_repeats }
import ./route { is_in_order, is_prepared, waits_for }
import ./skill { Skill, SkillId }
import ./skill_graph { has_skill }

// For each step, the position of the first goal that it serves.
pub type Turns = Map<SkillId, Int>

pub fn turns_of(routes: [Route]) -> Turns {
  claim every id: SkillId {
    result.get(id) == routes.find_where(route => has_skill(route.steps, id))
  }

  var turns = Turns()
  for turn, route in routes {
    for step in route.steps {
      if not turns.has(step.id) { turns[step.id] = turn }
    }
  }

  turns
}

pub spec fn is_in_turn(steps: [Skill], turns: Turns) -> Bool {
  every step in steps { turns.has(step.id) } and every later in 0..steps.size {
    every earlier in 0..later { turns[steps[earlier].id] <= turns[steps[later].id] }
  }
}

// Goals are reached in turn, and prerequisites come first, whatever has been started. `earlier`
// is ahead of `step` already, so if its turn differs, it's an earlier one.
fn must_follow(step: Skill, earlier: Skill, turns: Turns, known: Set<SkillId>) -> Bool {
  claim result
    == (turns.get(earlier.id) != turns.get(step.id) or waits_for(step, earlier.id, known))

  turns.get(earlier.id) != turns.get(step.id)
    or step.needs.any(need => need.chosen == earlier.id and not need.is_met(known))
}

// A started step is first, or comes straight after another or after one that it must follow.
spec fn is_brought_forward(
  steps: [Skill],
  started: Set<SkillId>,
  turns: Turns,
  known: Set<SkillId>,
) -> Bool {
  every at in 1..steps.size {
    if started.has(steps[at].id) and not started.has(steps[at - 1].id) {
      turns.get(steps[at - 1].id) != turns.get(steps[at].id)
        or waits_for(steps[at], steps[at - 1].id, known)
    }
  }
}

// The started steps are in the same order in both, and so are the others.
spec fn keeps_both_orders(before: [Skill], after: [Skill], started: Set<SkillId>) -> Bool {
  after.filter(step => started.has(step.id)) == before.filter(step => started.has(step.id))
    and after.filter(step => not started.has(step.id))
      == before.filter(step => not started.has(step.id))
}

spec fn keeps_the_rules(steps: [Skill], turns: Turns, known: Set<SkillId>) -> Bool {
  has_no_repeats(steps) and is_in_order(steps, known) and is_in_turn(steps, turns)
}

// The rules are a claim's condition and not a `require`, which would stop lemmas from supposing
// that a map's plan returns.
pub fn bring_forward(
  steps: [Skill],
  started: Set<SkillId>,
  turns: Turns,
  known: Set<SkillId>,
) -> List<Skill> {
  claim is_permutation(result, steps) and keeps_both_orders(steps, result, started)
  claim is_brought_forward(result, started, turns, known)
  claim if keeps_the_rules(steps, turns, known) { keeps_the_rules(result, turns, known) }

  var order = List<Skill>()
  for at, step in steps {
    invariant is_permutation(order, steps[..at]) and keeps_both_orders(steps[..at], order, started)

    // The order keeps the rules after each step, and not just at the end.
    invariant if keeps_the_rules(steps, turns, known) { keeps_the_rules(order, turns, known) }

    prove if keeps_the_rules(steps, turns, known) { can_come_next(order, step, turns, known) }
    add_step(edit order, step, started, turns, known)
  }

  order
}

spec fn can_come_next(order: [Skill], step: Skill, turns: Turns, known: Set<SkillId>) -> Bool {
  is_prepared(order, step, known) and turns.has(step.id) and every earlier in order {
    earlier.id != step.id and turns.has(earlier.id) and turns[earlier.id] <= turns[step.id]
  }
}

// A started step goes in after the last step that it may not pass, and any other goes last.
fn add_step(
  edit order: List<Skill>,
  step: Skill,
  started: Set<SkillId>,
  turns: Turns,
  known: Set<SkillId>,
) {
  claim is_permutation(order, old order + [step])
  claim keeps_both_orders(old order + [step], order, started)
  claim if is_brought_forward(old order, started, turns, known) {
    is_brought_forward(order, started, turns, known)
  }

  claim if keeps_the_rules(old order, turns, known)
      and can_come_next(old order, step, turns, known) {
    keeps_the_rules(order, turns, known)
  }

  if not started.has(step.id) { return order.push(step) }
  last = order.find_last_where(it => started.has(it.id) or must_follow(step, it, turns, known))
  place = (last else -1) + 1
  proof inserting_keeps_both_orders(order, place, step, started)
  proof inserting_keeps_prerequisites_first(order, place, step, known)
  order.insert(place, step)
}

proof fn inserting_keeps_both_orders(
  order: [Skill],
  place: Int,
  step: Skill,
  started: Set<SkillId>,
) {
  require 0 <= place <= order.size and started.has(step.id)
  require every passed in order[place..] { not started.has(passed.id) }
  claim keeps_both_orders(order + [step], order[..place] + [step] + order[place..], started)

  filter_none(order[place..], it => started.has(it.id))
  prove order == order[..place] + order[place..]
}

proof fn inserting_keeps_prerequisites_first(
  order: [Skill],
  place: Int,
  step: Skill,
  known: Set<SkillId>,
) {
  require 0 <= place <= order.size
  require every passed in order[place..] { not waits_for(step, passed.id, known) }

  spec after = order[..place] + [step] + order[place..]

  claim if is_in_order(order, known) and is_prepared(order, step, known) {
    is_in_order(after, known)
  }
}
