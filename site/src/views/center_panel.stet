// The centered skill, between what it needs and what it opens up.
import icons { Icon }
import ../commands
import ../rules/hours { show_hours }
import ../rules/route { route_to }
import ../rules/skill { Skill }
import ../session
import ./neighbors { Needs, OpensUp }
import ./parts { ReadyToTick, describe_hours }
import ./practice_log
import ./skill_editor

pub view CenterPanel() {
  skill = session.center else return

  <section id="center" aria-label="Centered skill" tabindex="-1">
    <div class="side needs" key={skill.id}>
      <header>
        <h3>"Needs"</h3>
        <AddButton label="Add a skill that it needs" on.click={skill_editor.add_before(skill)}/>
      </header>
      <Needs skill={skill}/>
    </div>
    <Icon name={icons.chevron_right}/>
    <Card skill={skill}/>
    <Icon name={icons.chevron_right}/>
    <div class="side opens" key={skill.id}>
      <header>
        <h3>"Opens up"</h3>
        <AddButton label="Add a skill that it opens up" on.click={skill_editor.add_after(skill)}/>
      </header>
      <OpensUp skill={skill}/>
    </div>
  </section>
}

view AddButton(label: Str, on.click) {
  <button class="ghost small" aria-label={label} on.click={on.click()}>
    <Icon name={icons.plus}/>"Add"
  </button>
}

view Card(skill: Skill) {
  live standing = session.map.standing_of(skill)
  live color = session.map.color_of(skill.id)
  live route = route_to(session.map.graph, session.map.known, skill.id)

  <article class="line-{@color else 0}">
    <header>
      <span class="standing badge" class.success={@standing is not :later}>{@standing.label}</span>
      <button class="ghost small" on.click={skill_editor.change(skill)}>
        <Icon name={icons.pencil}/>"Edit"
      </button>
    </header>
    <div class="words" key={skill.id}>
      <h2>{skill.name}</h2>
      if not skill.note.is_empty() { <p class="note">{skill.note}</p> }
      <p class="effort">
        <strong>{describe_hours(skill)}</strong>
        if @route.size > 1 {
          ", or {show_hours(session.progress.total_left(@route))} with the "
          if @route.size == 2 { "step before it" } else { "{@route.size - 1} steps before it" }
        }
        <ReadyToTick skill={skill}/>
      </p>
    </div>
    <footer>
      <button
        class.primary={@standing is not :known}
        on.click={commands.set_known(skill.id, @standing is not :known)}
      >
        if @standing is :known {
          "Mark as not known"
        } else {
          <Icon name={icons.check}/>"I know this"
        }
      </button>
      <button on.click={practice_log.open(skill)}><Icon name={icons.timer}/>"Log practice"</button>
      <button on.click={commands.set_goal(skill.id, @color is none)}>
        <Icon name={icons.flag}/>
        if @color is none { "Make it a goal" } else { "Drop goal" }
      </button>
    </footer>
  </article>
}
