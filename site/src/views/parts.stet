// Small pieces that several panels draw.
import ../rules/skill { Skill }
import ../session

pub view KnownBox(skill: Skill) {
  <input
    type="checkbox"
    aria-label="I know {skill.name}"
    checked={session.map.known.has(skill.id)}
    on.change={session.set_known(skill.id, checked)}
  />
}

pub view SkillLink(skill: Skill) {
  <button
    class="plain skill-link"
    aria-current={session.center?.id == skill.id}
    on.click={session.center_on(skill.id)}
  >
    {skill.name}
  </button>
}
