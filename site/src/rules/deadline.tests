import ../samples/cooking { cooking }
import ./fixtures { day, log }

fn wednesday(done: Hours = 0) -> Calendar {
  Calendar { today: day("03-03"), weekly_hours: 4, done }
}

test "a goal that ends this week is tight from today until Saturday, and no pace helps" {
  days = ["03-02", "03-03", "03-06", "03-07"].map(it => day(it))
  expect days.map(due => judge(wednesday(), 3, due).label) == ["Late", "Tight", "Tight", "On time"]
  expect days.map(due => least_pace(wednesday(), 3, due)) == [none, none, none, 3]
}

test "the pace goes up to 168 hours, and allows for what's done this week" {
  expect least_pace(wednesday(done: 1), 167, day("03-07")) == 168
  expect least_pace(wednesday(done: 1), 167.01, day("03-07")) is none

  // What's done beyond this week's hours isn't taken from the next.
  expect least_pace(wednesday(done: 20), 10, day("03-14")) == 10
}

test "a deadline may be at either end of the calendar" {
  (first, last) = (Date { year: 0, month: 1, day: 1 }, Date { year: 9999, month: 12, day: 31 })
  expect judge(wednesday(), 0, first) is :late and judge(wednesday(), 10_000, last) is :on_time
  expect judge(wednesday(), 2_000_000, last) is :late
  expect least_pace(wednesday(), 2_000_000, last) == 5
}

test "a deadline moves with its goal, and goes with it" {
  var map = cooking()
  for id in ["ramen", "pizza"] { map.set_deadline(id, day("05-09")) }
  map.move_goal("ramen", none)
  expect map.goals.map(goal => goal.deadline) == [none, day("05-09")]
  map.drop_goal("ramen")
  for id in ["ramen", "pizza"] { map.add_goal(id) }
  expect map.goals.all(goal => goal.deadline is none)
}

test "a pace is taken only while it's the fewest hours that would do" {
  var map = cooking()
  map.set_deadline("ramen", day("04-11"))
  log(edit map, "dashi", 1)
  pace = each(7, 8, 9)
  expect take_pace(edit map, "ramen", pace, day("03-03")) == (pace == 8)
  expect map.weekly_hours == if pace == 8 { 8 } else { 4 }
}
