import ../drawing/columns { box_height }
import ../drawing/label { wrap_label }
import ../drawing/layout { Point, box_width }
import ../rules/skill { Skill }
import ../session
import ./parts { describe_hours, is_in_progress }

const line_height = 15
const bar_inset = 10
const bar_width = box_width - 2 * bar_inset

// One skill's box on the map. Pressing it centers the skill.
pub view Station(skill: Skill, at: Point) {
  live standing = session.map.standing_of(skill)
  live number = session.plan.number_of(skill.id)
  live color = session.map.color_of(skill.id)
  live lines = wrap_label(skill.name)

  <g
    class="station is-{@standing.name} line-{@color else 0}"
    class.planned={@number is not none}
    class.shared={session.plan.is_shared(skill.id)}
    class.goal={@color is not none}
    transform="translate({at.x} {at.y - box_height / 2})"
    role="button"
    tabindex="0"
    aria-label="Center {skill.name}"
    aria-current={session.center?.id == skill.id}
    on.click={session.center_on(skill.id)}
    on.keydown.enter={session.center_on(skill.id)}
    on.keydown.space.prevent={session.center_on(skill.id)}
  >
    <title>"{skill.name}, {describe_hours(skill)}. {@standing.label}."</title>
    <rect class="halo" x="-5" y="-5" width={box_width + 10} height={box_height + 10} rx="14"/>
    <rect class="box" width={box_width} height={box_height} rx="9"/>
    for row, line in @lines key row {
      offset = (2 * row + 1 - @lines.size) * line_height / 2
      <text class="name" x={box_width / 2} y={box_height / 2 + offset}>{line}</text>
    }
    if is_in_progress(skill) { <ProgressBar skill={skill}/> }
    if @standing is :known { <Marker text="✓"/> }
    if @number is some(number) { <Marker text="{number}"/> }
  </g>
}

view ProgressBar(skill: Skill) {
  share_left = F64(session.progress.hours_left(skill).units) / F64(skill.hours.units)

  <g class="progress" transform="translate({bar_inset} {box_height - 3})">
    <rect class="whole" width={bar_width} height="6" rx="3"/>
    <rect class="done" width={F64(bar_width) * (1.0 - share_left)} height="6" rx="3"/>
  </g>
}

view Marker(text: Str) {
  <g class="marker" transform="translate({box_width - 4} 3)">
    <circle r="10"/>
    <text>{text}</text>
  </g>
}
