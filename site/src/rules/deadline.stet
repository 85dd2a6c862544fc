// Whether a goal will meet its deadline, and what pace it would take.
import time { Date }
import ./calendar { Calendar }
import ./hours { Hours }
import ./skill { SkillId }
import ./skill_map { SkillMap, WeeklyHours }

pub table Verdict | label: Str {
  on_time         | "On time"
  tight           | "Tight"
  late            | "Late"
}

// `hours` is all the study from now until the goal is reached.
pub fn judge(weeks: Calendar, hours: Hours, deadline: Date) -> Verdict {
  spec sunday = weeks.sunday(weeks.week_after(hours))

  claim (result is :on_time) == (sunday <= deadline.day_number())
  claim (result is :tight)
    == (1 <= sunday - deadline.day_number() <= 6
      and weeks.today.day_number() <= deadline.day_number())

  // Nobody is told that they might still make a day that has gone.
  claim if deadline.day_number() < weeks.today.day_number() { result is :late }

  (week, due) = (weeks.week_after(hours), deadline.day_number())
  if weeks.sunday(week) <= due { return :on_time }
  if due >= weeks.monday(week) and due >= weeks.today.day_number() { :tight } else { :late }
}

fn is_on_time_at(pace: WeeklyHours, weeks: Calendar, hours: Hours, deadline: Date) -> Bool {
  judge(Calendar { ..weeks, weekly_hours: pace }, hours, deadline) is :on_time
}

// The fewest weekly hours that would be on time, or none if a week hasn't that many.
pub fn least_pace(weeks: Calendar, hours: Hours, deadline: Date) -> WeeklyHours? {
  claim if result is some(pace) { is_on_time_at(pace, weeks, hours, deadline) }
  claim every lower: WeeklyHours {
    if is_on_time_at(lower, weeks, hours, deadline) { result is some(pace) and pace <= lower }
  }

  for pace in 1..=168 {
    if is_on_time_at(pace, weeks, hours, deadline) { return pace }
  }

  none
}

spec fn is_on_time(map: SkillMap, goal: SkillId, today: Date) -> Bool {
  weeks = Calendar.of(map, today)
  weeks.last_week_of(map.plan(), goal) is some(week)
    and map.deadline_of(goal) is some(deadline)
    and weeks.sunday(week) <= deadline.day_number()
}

// Returns whether the pace was set. The map may have changed since it was offered.
pub fn take_pace(edit map: SkillMap, goal: SkillId, offered: WeeklyHours, today: Date) -> Bool {
  claim identical(map, if result { (old map).at_pace(offered) } else { old map })
  claim result
    == (is_on_time((old map).at_pace(offered), goal, today) and every lower: WeeklyHours {
      lower >= offered or not is_on_time((old map).at_pace(lower), goal, today)
    })

  hours = map.plan().hours_until(goal) else return false
  deadline = map.deadline_of(goal) else return false
  prove every pace: WeeklyHours {
    is_on_time(map.at_pace(pace), goal, today)
      == is_on_time_at(pace, Calendar.of(map, today), hours, deadline)
  }

  least = least_pace(Calendar.of(map, today), hours, deadline)
  prove if least is some(pace) { is_on_time(map.at_pace(pace), goal, today) }
  prove if is_on_time(map.at_pace(offered), goal, today) { least is some(pace) and pace <= offered }
  if least != offered { return false }
  map.weekly_hours = offered
  true
}
