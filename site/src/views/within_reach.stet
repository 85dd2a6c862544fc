import ../rules/skill { Skill }
import ../session
import ./parts { KnownBox, SkillLink, describe_hours }

// All that could be started today, with the plan's own steps first.
pub live ready = session.map.graph.skills
  .filter(skill => skill.is_within_reach(session.map.known))
  .sorted_by(skill => session.plan.number_of(skill.id) else Int.max_value())

pub view WithinReach() {
  if @ready.is_empty() {
    <p class="empty">"There's nothing left to learn on this map. Add a skill to go further."</p>
  }
  <ul class="list reachable" tabindex="-1">
    for skill in @ready {
      <li>
        <div><SkillLink skill={skill}/><small>{purpose(skill)}</small></div>
        <span class="hours">{describe_hours(skill)}</span>
        <KnownBox skill={skill}/>
      </li>
    }
  </ul>
}

fn purpose(skill: Skill) -> Text {
  goals = session.plan.goals_served(skill.id).map(id => session.name_of(id))
  if goals.is_empty() { "Not in your plan" } else { "For {goals.join(" and ")}" }
}
