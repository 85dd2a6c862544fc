// What the weeks of a plan come to, taken together.
import ../calendar { Calendar, Portion, units_before, units_of_step }
import ../plan { Plan }

pub proof fn only_the_last_week_has_room(weeks: Calendar, plan: Plan, week: Int) {
  require 0 <= week < weeks.week_count(plan)

  spec weekly = weeks.weekly_hours * 100
  spec room = if week == 0 { max(weekly - weeks.done.units, 0) } else { weekly }
  spec held = weeks.portions(plan, week).sum(portion => portion.hours.units)

  claim held <= room
  claim held == room or week == weeks.week_count(plan) - 1
}

pub proof fn weeks_keep_the_study_order(
  weeks: Calendar,
  plan: Plan,
  earlier: Int,
  later: Int,
  first: Portion,
  second: Portion,
) {
  require 0 <= earlier < later
  require weeks.portions(plan, earlier).has(first) and weeks.portions(plan, later).has(second)

  claim first.at <= second.at

  prove weeks.lists(plan, earlier, first.at) and weeks.lists(plan, later, second.at)
}

// `dealt` is every week of the plan, as the page would show them.
pub proof fn each_step_is_dealt_once(weeks: Calendar, plan: Plan, dealt: [List<Portion>], at: Int) {
  require dealt.size == weeks.week_count(plan) and 0 <= at < plan.steps.size
  require every week in 0..dealt.size {
    weeks.portions(plan, week) returns _ and weeks.portions(plan, week) == dealt[week]
  }

  claim dealt.sum(portions => units_of_step(portions, at))
    == plan.progress.hours_left(plan.steps[at]).units

  shares_add_up(weeks, plan, dealt, at, dealt.size)
}

proof fn shares_add_up(weeks: Calendar, plan: Plan, dealt: [List<Portion>], at: Int, count: Int) {
  require 0 <= at < plan.steps.size and 0 <= count <= dealt.size
  require every week in 0..dealt.size {
    units_of_step(dealt[week], at) == weeks.share(plan, week, at)
  }

  decreases count

  spec room = weeks.units_through(count - 1)

  claim dealt[..count].sum(portions => units_of_step(portions, at))
    == min(units_before(plan, at + 1), room) - min(units_before(plan, at), room)

  if count > 0 { shares_add_up(weeks, plan, dealt, at, count - 1) }
}

// So a goal's date is never before the last of its work, and a step of 0 h isn't lost or repeated.
pub proof fn a_step_ends_in_its_last_week(weeks: Calendar, plan: Plan, at: Int, week: Int) {
  require 0 <= at < plan.steps.size and week >= 0

  spec step = plan.steps[at]
  spec is_listed = weeks.portions(plan, week).any(portion => portion.at == at)

  claim weeks.last_week_of(plan, step.id) is some(last)
    and last < weeks.week_count(plan)
    and if week >= last or plan.progress.hours_left(step) == 0 { is_listed == (week == last) }
}
