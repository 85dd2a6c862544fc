import icons { Icon }
import extra/sortable { Sortable }
import ../commands
import ../rules/hours { show_hours }
import ../rules/shortcut { Shortcut, delays, find_shortcut }
import ../rules/skill_graph { Branch }
import ../rules/skill_map { Goal }
import ../session
import ../today
import ./deadlines { Prospect }
import ./parts { SkillLink }

// The goals, in the order in which the plan works toward them.
pub view Goals() {
  <Sortable
    items={session.map.goals}
    id={goal => goal.skill}
    name={goal => session.name_of(goal.skill)}
    label="Goals"
    on.move={commands.move_goal(value.id, value.before)}
  >
    view row(goal) { <GoalRow goal={goal}/> }
  </Sortable>
}

view GoalRow(goal: Goal) {
  live hours = session.plan.hours_until(goal.skill)

  skill = session.map.graph.get(goal.skill) else return

  <div class="goal-item">
    <div class="goal-row line-{goal.color}">
      <span class="name"><SkillLink skill={skill}/></span>
      if session.weeks.last_week_of(session.plan, skill.id) is some(week) {
        <span class="arrival hours">{today.show_day(session.weeks.sunday(week))}</span>
      } else {
        <span class="arrival badge success">"Reached"</span>
      }
      <span class="actions">
        <button
          class="ghost icon small"
          aria-label="Set a deadline for {skill.name}"
          data-tip="Deadline"
          on.click={deadlines.open(skill)}
        >
          <Icon name={icons.calendar}/>
        </button>
        <button
          class="ghost icon small"
          aria-label="Drop goal {skill.name}"
          on.click={commands.set_goal(skill.id, false)}
        >
          <Icon name={icons.x}/>
        </button>
      </span>
    </div>
    if goal.deadline is some(due) and @hours is some(hours) {
      <Prospect id={skill.id} hours={hours} due={due}/>
    }
  </div>
}

// The page never switches a branch by itself, so this offers to.
pub view ShortcutOffer() {
  live search = find_shortcut(session.map)

  if @search.offer is some(shortcut) {
    <div class="offer">
      <p>
        <strong>"Save {show_hours(shortcut.hours_saved)}"</strong>
        " by {describe(shortcut.branches)}."
      </p>
      <button class="small" on.click={commands.take_offer(shortcut)}>"Take shortcut"</button>
      <Delays offer={shortcut}/>
    </div>
  }
  if @search.is_cut_short {
    <p class="cut-short muted">"There may be a shorter plan."</p>
  }
}

view Delays(offer: Shortcut) {
  live put_off = delays(session.map, offer, session.weeks)

  for delay in @put_off {
    <small class="delay">
      "{session.name_of(delay.goal)} would move to "
      "{today.show_day(session.weeks.sunday(delay.week))}."
    </small>
  }
}

fn describe(branches: [Branch]) -> Text {
  if branches.size > 2 { return "taking another branch at {branches.size} forks" }
  ways = branches.map(it => "{session.name_of(it.skill)} through {session.name_of(it.option)}")
  "reaching {ways.join(", and ")}"
}
