// Deals a plan's hours into weeks. This week is week 0, and any week is worked out without those
// before it, so a plan of centuries costs no more than a short one.
import time { Date }
import ./hours { Hours }
import ./plan { Plan }
import ./skill { SkillId }
import ./skill_map { SkillMap, WeeklyHours }

// `done` is all that's logged on this week's dates.
pub data Calendar { today: Date, weekly_hours: WeeklyHours, done: Hours } where done >= 0

// What one week has of the step at position `at` of the plan.
pub data Portion { key at: Int, hours: Hours }

pub fn Calendar.of(map: SkillMap, today: Date) -> Calendar {
  claim result.today == today and result.weekly_hours == map.weekly_hours
  claim result.done.units == map.practice.values().sum(entry => {
    if result.monday(0) <= entry.date.day_number() <= result.sunday(0) {
      entry.hours.units
    } else {
      0
    }
  })

  monday = today.monday().day_number()
  units = map.practice.values().sum(entry => {
    if monday <= entry.date.day_number() < monday + 7 { entry.hours.units } else { 0 }
  })

  Calendar { today, weekly_hours: map.weekly_hours, done: Hours.units(units) }
}

// These two give a day's number, since a plan may run past the last Date, in the year 9999.
pub fn Calendar.monday(self, week: Int) -> Int {
  // Day 4 was a Monday. The first two days of the year 0 have none before them.
  claim @today.year == 0 or (result - 4) % 7 == 0
  claim result <= @today.day_number() + 7 * week < result + 7

  @today.monday().day_number() + 7 * week
}

pub fn Calendar.sunday(self, week: Int) -> Int { @monday(week) + 6 }

// The hours that there's room for from now until the end of a week.
pub fn Calendar.room_through(self, week: Int) -> Hours {
  weekly = @weekly_hours * 100
  Hours.units(if week < 0 { 0 } else { max(weekly - @done.units, 0) + week * weekly })
}

// The week in which this much study comes to an end.
pub fn Calendar.week_after(self, hours: Hours) -> Int {
  claim result >= 0 and hours.units <= @units_through(result)
  claim result == 0 or hours.units > @units_through(result - 1)

  beyond = hours - @room_through(0)
  if beyond <= 0 { 0 } else { beyond.units.ceil_div(@weekly_hours * 100) }
}

pub spec fn Calendar.units_through(self, week: Int) -> Int {
  if week < 0 {
    0
  } else {
    max(@weekly_hours * 100 - @done.units, 0) + week * (@weekly_hours * 100)
  }
}

// This is none for a skill that isn't a step.
pub fn Calendar.last_week_of(self, plan: Plan, id: SkillId) -> Int? {
  @week_after(try plan.hours_until(id))
}

// The weeks from this one through the last step's.
pub fn Calendar.week_count(self, plan: Plan) -> Int {
  if plan.steps.is_empty() { 0 } else { @week_after(plan.hours) + 1 }
}

pub spec fn units_before(plan: Plan, at: Int) -> Int {
  plan.steps[..at].sum(step => plan.progress.hours_left(step).units)
}

// How much of the plan's first `units` falls in a week.
pub spec fn Calendar.units_in(self, week: Int, units: Int) -> Int {
  min(units, @units_through(week)) - min(units, @units_through(week - 1))
}

pub spec fn Calendar.share(self, plan: Plan, week: Int, at: Int) -> Int {
  @units_in(week, units_before(plan, at + 1)) - @units_in(week, units_before(plan, at))
}

pub spec fn Calendar.lists(self, plan: Plan, week: Int, at: Int) -> Bool {
  (start, end) = (units_before(plan, at), units_before(plan, at + 1))
  @share(plan, week, at) > 0
    or (start == end
      and end <= @units_through(week)
      and (week == 0 or end > @units_through(week - 1)))
}

pub spec fn units_of_step(portions: [Portion], at: Int) -> Int {
  portions.sum(portion => if portion.at == at { portion.hours.units } else { 0 })
}

// With the steps laid end to end, a week has whatever lies between its two ends.
pub fn Calendar.portions(self, plan: Plan, week: Int) -> List<Portion> {
  require week >= 0
  claim every portion in result { 0 <= portion.at < plan.steps.size and portion.hours >= 0 }
  claim every later in 0..result.size {
    every earlier in 0..later { result[earlier].at < result[later].at }
  }

  claim every at in 0..plan.steps.size {
    result.any(portion => portion.at == at) == @lists(plan, week, at)
  }

  claim every at in 0..plan.steps.size { units_of_step(result, at) == @share(plan, week, at) }
  claim result.sum(portion => portion.hours.units) == @units_in(week, plan.hours.units)

  (opens, closes) = (@room_through(week - 1), @room_through(week))
  var portions = List<Portion>(), start: Hours = 0
  for at, step in plan.steps {
    invariant start.units == units_before(plan, at)
    invariant portions.sum(portion => portion.hours.units) == @units_in(week, start.units)
    invariant every portion in portions { 0 <= portion.at < at }
    invariant every past in 0..at {
      portions.any(portion => portion.at == past) == @lists(plan, week, past)
    }

    invariant every other in 0..plan.steps.size {
      units_of_step(portions, other) == if other < at { @share(plan, week, other) } else { 0 }
    }

    end = start + plan.progress.hours_left(step)
    hours = min(end, closes) - max(start, opens)
    prove end.units == units_before(plan, at + 1)
    prove @share(plan, week, at) == max(hours.units, 0)
    if hours > 0 or (start == end and @week_after(end) == week) {
      portions.push(Portion { at, hours })
    }

    start = end
  }

  portions
}
