// The hours left, week by week.
import ../rules/hours { plain_number, show_hours }
import ../session
import ../today
import ./parts { ReadyToTick, SkillLink }

const weeks_at_a_time = 12

pub view Weeks() {
  var wanted = weeks_at_a_time
  live count = session.weeks.week_count(session.plan)

  // This week shows even with nothing left to do, since it says what's been done.
  <div class="calendar" tabindex="-1">
    for week in 0..@count.clamp(1, @wanted) { <Week week={week}/> }
    if @count > @wanted {
      <button on.click={@wanted += weeks_at_a_time}>"Show more weeks"</button>
    }
  </div>
}

view Week(week: Int) {
  live portions = session.weeks.portions(session.plan, week)

  <section class="week">
    <header>
      if week == 0 {
        <h3>"This week"</h3>
        <span class="done">
          "{plain_number(session.weeks.done)} of {session.weeks.weekly_hours} h done"
        </span>
      } else {
        <h3>"From {today.show_day(session.weeks.monday(week))}"</h3>
      }
    </header>
    if @portions.is_empty() { <p class="muted">"Nothing more is planned for it."</p> }
    <ol>
      for portion in @portions {
        step = session.plan.steps.get(portion.at) else continue
        <li>
          <span class="about"><SkillLink skill={step}/><ReadyToTick skill={step}/></span>
          <span class="hours">{show_hours(portion.hours)}</span>
        </li>
      }
    </ol>
  </section>
}
