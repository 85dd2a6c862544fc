// The lists on either side of the centered skill.
import ../commands
import ../rules/branch_pick { Pick }
import ../rules/hours { show_hours }
import ../rules/outlook { Outlook, outlook_of }
import ../rules/shortcut { extra_hours }
import ../rules/skill { Need, Skill }
import ../rules/skill_graph { Branch }
import ../rules/skill_map { Standing }
import ../session
import ./parts { SkillLink }

pub view Needs(skill: Skill) {
  live required = skill.required()
  live listed = skill.needs.map(need => need.options)

  if skill.needs.is_empty() { <p class="muted">"Nothing. Anyone can start here."</p> }
  if not @required.is_empty() {
    <fieldset class="all-of">
      <legend>
        if @required.size == 1 { "This one" } else { "All of these" }
      </legend>
      for id in @required {
        needed = session.map.graph.get(id) else continue
        <Neighbor skill={needed}><HoursLeft skill={needed}/></Neighbor>
      }
    </fieldset>
  }
  for at, need in skill.needs key at {
    if need.is_fork() {
      // If the needs change in the middle of a press, its button mustn't pass to another fork.
      <Fork
        key={@listed}
        skill={skill}
        at={at}
        need={need}
        is_first={at == 0 and @required.is_empty()}
      />
    }
  }
}

view Fork(skill: Skill, at: Int, need: Need, is_first: Bool) {
  live is_open = not need.is_met(session.map.known) and not session.map.known.has(skill.id)

  <fieldset class="any-of">
    <legend>
      if is_first { "Any one of these" } else { "And any one of these" }
    </legend>
    for id in Set.of(need.options).keys() {
      option = session.map.graph.get(id) else continue
      branch = Branch { skill: skill.id, need: at, option: id }
      <Neighbor skill={option} is_spare={not session.map.takes(branch)}>
        if @is_open and id != need.chosen { <Difference branch={branch}/> }
        <HoursLeft skill={option}/>
        if @is_open {
          <input
            type="radio"
            name="fork-{at}"
            aria-label="Go by way of {option.name}"
            checked={id == need.chosen}
            on.change={commands.pick_branch(Pick { shown: skill, need: at, option: id })}
          />
        }
      </Neighbor>
    }
  </fieldset>
}

// A branch changes the total only if its skill is in the plan.
view Difference(branch: Branch) {
  live hours = extra_hours(session.map, branch)
  live is_planned = session.plan.has(branch.skill)

  <span class="difference badge" class.success={@hours < 0}>
    if @hours == 0 {
      "Same total"
    } else {
      if @hours > 0 { "+" } else { "−" }
      "{show_hours(@hours.abs())} "
      if @is_planned { "in all" } else { <span>"if planned"</span> }
    }
  </span>
}

view HoursLeft(skill: Skill) {
  <span class="hours">
    if session.map.known.has(skill.id) {
      "Known"
    } else {
      {show_hours(session.progress.hours_left(skill))}
    }
  </span>
}

pub view OpensUp(skill: Skill) {
  live opened = session.map.graph.opened_by(skill.id)

  if @opened.is_empty() {
    <p class="muted">"Nothing yet. This is the end of the line."</p>
  } else {
    <fieldset>
      <legend>
        if session.map.known.has(skill.id) { "Now that you know it" } else { "Once you know it" }
      </legend>
      for next in @opened {
        <Neighbor skill={next}>
          <small class="outlook">{describe(outlook_of(session.map, next, skill.id))}</small>
        </Neighbor>
      }
    </fieldset>
  }
}

fn describe(outlook: Outlook) -> Text {
  match outlook {
    :known => Standing.known.label
    :within_reach => Standing.within_reach.label
    :comes_within_reach => "Comes within reach"
    :needs_more(count) => "Needs {count} more"
  }
}

view Neighbor(skill: Skill, is_spare: Bool = false, children: view()) {
  <div class="neighbor is-{session.map.standing_of(skill).name}" class.spare={is_spare}>
    <span class="name"><SkillLink skill={skill} keeps_words_whole={true}/></span>
    <span class="details">children()</span>
  </div>
}
