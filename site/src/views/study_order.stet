// The plan's steps, drawn beside the lines of the goals that they serve.
import ../rules/hours { show_hours }
import ../rules/skill { Skill }
import ../session
import ./parts { KnownBox, ReadyToTick, SkillLink, describe_hours }

pub view StudyOrder() {
  live shared = session.plan.steps.count(step => session.plan.is_shared(step.id))

  if session.map.goals.is_empty() {
    <p class="empty">"Center a skill and make it a goal, and its route will appear here."</p>
  } else if session.plan.steps.is_empty() {
    <p class="empty">"You've reached every goal. What's next?"</p>
  } else {
    if @shared > 0 {
      <p class="sharing">
        "{@shared.with_noun("step serves", "steps serve")} several goals, "
        "which saves you {show_hours(session.plan.hours_saved())}."
      </p>
    }
    <ol tabindex="-1">
      for at, step in session.plan.steps { <Step step={step} number={at + 1}/> }
    </ol>
  }
}

view Step(step: Skill, number: Int) {
  live served = session.plan.goals_served(step.id)
  live is_shared = session.plan.is_shared(step.id)

  <li class="step" class.shared={@is_shared}>
    <span
      class="lanes"
      role="img"
      aria-label="For {@served.map(id => session.name_of(id)).join(" and ")}"
    >
      for goal in session.map.goals {
        <span
          class="lane line-{goal.color}"
          class.stop={@served.has(goal.skill)}
          class.terminus={goal.skill == step.id}
          class.running={number <= (session.plan.number_of(goal.skill) else 0)}
        ></span>
      }
    </span>
    <span class="position">{number}</span>
    <span class="about">
      <SkillLink skill={step}/>
      if step.is_within_reach(session.map.known) { <small class="ready">"Within reach"</small> }
      if @is_shared { <small class="serves">"{@served.size} goals"</small> }
      <ReadyToTick skill={step}/>
    </span>
    <span class="hours">{describe_hours(step)}</span>
    <KnownBox skill={step}/>
  </li>
}
