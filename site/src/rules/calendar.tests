import ./fixtures { Sketch, Small, bakery, day, graph_of, log, map_of, modeled_left, skill }

test "this week has what's logged from its Monday to its Sunday, on any skill" {
  var map = SkillMap("bakery", "Baking", graph: bakery())
  map.set_known("weigh", true)
  log(edit map, "weigh", 1, date: day("02-28"))
  log(edit map, "weigh", 2, date: day("03-01"))
  log(edit map, "knife", 4, date: day("03-07"))
  log(edit map, "knife", 8, date: day("03-08"))
  days = ["02-28", "03-01", "03-07", "03-08", "03-15"]
  expect days.map(today => Calendar.of(map, day(today)).done) == [1, 6, 6, 8, 0]
}

test "weeks are rounded up" {
  graph = graph_of([skill("even", 8), skill("over", 8.25)])
  calendar = Calendar { today: day("03-03"), weekly_hours: 4, done: 0 }
  counts = ["none", "even", "over"].map(goal => calendar.week_count(Plan(graph, Set(), [goal])))
  expect counts == [0, 2, 3]
}

// A plain model, which pours each step into the open week, and opens another when that's full.
fn poured(map: SkillMap, done: Hours) -> List<List<Portion>> {
  weekly = Hours.units(100 * map.weekly_hours)
  var weeks = List<List<Portion>>(), open = List<Portion>()
  var room: Hours = if done < weekly { weekly - done } else { 0 }
  for at, step in map.plan().steps {
    var left = modeled_left(map, step)
    while left > room {
      if room > 0 { open.push(Portion { at, hours: room }) }
      left -= room
      weeks.push(replace(edit open, []))
      room = weekly
    }

    open.push(Portion { at, hours: left })
    room -= left
  }

  if not open.is_empty() { weeks.push(open) }
  weeks
}

test "the weeks match a plain model" (sketches: List<Sketch>, pace: Small, halves_done: Small) {
  set_time_limit(120s)
  var map = map_of(sketches)
  map.weekly_hours = pace + 1
  calendar = Calendar { ..Calendar.of(map, day("03-03")), done: Hours.units(50 * halves_done) }
  (plan, weeks) = (map.plan(), poured(map, calendar.done))
  expect List.filled_by(calendar.week_count(plan), week => calendar.portions(plan, week)) == weeks
  for at, step in plan.steps {
    expect calendar.last_week_of(plan, step.id)
      == weeks.find_last_where(week => week.any(portion => portion.at == at))
  }
}
