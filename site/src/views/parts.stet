// Small pieces that several panels draw.
import ../rules/skill { Skill, SkillId }
import ../session

pub view KnownBox(skill: Skill) {
  <input
    type="checkbox"
    aria-label="I know {skill.name}"
    data-tip="I know this"
    checked={session.map.known.has(skill.id)}
    on.change={session.set_known(skill.id, checked)}
  />
}

pub view SkillLink(skill: Skill) {
  <button
    class="plain skill-link"
    aria-current={session.center?.id == skill.id}
    on.click={show_skill(skill.id)}
  >
    {skill.name}
  </button>
}

// On a phone, the centered skill may be far up the page.
pub fn show_skill(id: SkillId) {
  session.center_on(id)
  Window.scroll_into_view("center")
}
