// Small pieces that several panels draw.
import ../commands
import ../rules/hours { plain_number, show_hours }
import ../rules/skill { Skill, SkillId }
import ../session

pub view KnownBox(skill: Skill) {
  <input
    type="checkbox"
    aria-label="I know {skill.name}"
    data-tip="I know this"
    checked={session.map.known.has(skill.id)}
    on.change={commands.set_known(skill.id, checked)}
  />
}

// A skill stays started once it's known, but then has no work to come, and so shows no progress.
pub fn is_in_progress(skill: Skill) -> Bool {
  session.progress.is_started(skill.id) and not session.map.known.has(skill.id)
}

pub fn describe_hours(skill: Skill) -> Text {
  if not is_in_progress(skill) { return show_hours(skill.hours) }
  "{plain_number(session.progress.hours_left(skill))} of {show_hours(skill.hours)} left"
}

// Logging never marks a skill known, so this asks.
pub view ReadyToTick(skill: Skill) {
  if is_in_progress(skill) and session.progress.hours_left(skill) == 0 {
    <small class="practiced">"Ready to tick?"</small>
  }
}

// A browser also ends a line at a dash, a slash or a question mark, unless it `keeps_words_whole`.
pub view SkillLink(skill: Skill, keeps_words_whole: Bool = false) {
  <button
    class="plain skill-link"
    aria-current={session.center?.id == skill.id}
    on.click={show_skill(skill.id)}
  >
    if keeps_words_whole {
      for at, word in skill.name.words().list() key at {
        if at > 0 { " " }
        <span class="word">{word}</span>
      }
    } else {
      {skill.name}
    }
  </button>
}

// On a phone, the centered skill may be far up the page.
pub fn show_skill(id: SkillId) {
  session.center_on(id)
  Window.scroll_into_view("center")
}
