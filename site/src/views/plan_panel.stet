import ../rules/hours { show_hours }
import ../session
import ./study_order { StudyOrder }

pub view PlanPanel() {
  <aside aria-label="Your plan" tabindex="-1">
    <Summary/>
    <StudyOrder/>
  </aside>
}

view Summary() {
  live weeks = session.map.weeks_for(session.plan.hours)

  <div class="summary">
    <h2 class="total" aria-live="polite">
      {show_hours(session.plan.hours)}
      <small>" to go, in {session.plan.steps.size.with_noun("step", "steps")}"</small>
    </h2>
    <p class="pace">
      <span class="weeks">"{@weeks.with_noun("week", "weeks")} at"</span>
      <input
        type="number"
        min="1"
        max="168"
        aria-label="Hours a week"
        value={session.map.weekly_hours}
        on.change={session.set_weekly_hours(value)}
      />
      "hours a week"
    </p>
  </div>
}
