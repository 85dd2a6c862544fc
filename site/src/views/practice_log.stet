// The dialog in which a skill's practice is logged, listed and removed.
import icons { Icon }
import locale
import page
import widgets/dialog
import ../commands
import ../rules/entry_draft { EntryDraft, EntryProblem }
import ../rules/hours { show_hours }
import ../rules/skill { Skill, SkillId }
import ../session
import ../today
import ./map_dialog { map_dialog }

live modal = map_dialog<Skill>()

pub fn open(skill: Skill) {
  today.catch_up()
  @modal.open(skill)
}

pub view PracticeLog() {
  if @modal.subject is some(skill) {
    <dialog.Dialog aria-label="Practice on {skill.name}" on.close={@modal.close()}>
      <h2>"Practice on {skill.name}"</h2>
      <Form id={skill.id}/>
      <Entries id={skill.id}/>
    </dialog.Dialog>
  }
}

view Form(id: SkillId) {
  var entered = EntryDraft { id: page.uuid(), skill: id, date: today.date }
  var problem: EntryProblem? = none

  fn save() {
    commands.save_entry(@entered) catch refusal {
      @problem = refusal
      return
    }

    @modal.close()
  }

  <form on.submit={save()} on.input={@problem = none}>
    <div class="fields">
      <label>
        "Hours"
        <input autofocus inputmode="decimal" autocomplete="off" value={edit @entered.hours}/>
      </label>
      <label>"Date" <input type="date" value={edit @entered.date}/></label>
    </div>
    if @problem is some(problem) { <p class="alert danger" role="alert">{problem.message}</p> }
    <footer>
      <button type="button" on.click={@modal.close()}>"Close"</button>
      <button class="primary">"Log"</button>
    </footer>
  </form>
}

view Entries(id: SkillId) {
  live entries = session.map.entries_of(id)

  <section aria-label="Entries" tabindex="-1">
    <h3>
      if @entries.is_empty() {
        "Nothing logged yet"
      } else {
        "{show_hours(session.progress.logged_on(id))} logged"
      }
    </h3>
    <ul class="entries">
      for (entry_id, entry) in @entries key entry_id {
        <li class="entry">
          <time datetime="{entry.date}">{locale.date(entry.date)}</time>
          <span class="hours">{show_hours(entry.hours)}</span>
          <button
            class="ghost icon small"
            aria-label="Remove {show_hours(entry.hours)} on {locale.date(entry.date)}"
            on.click={commands.remove_entry(entry_id)}
          >
            <Icon name={icons.x}/>
          </button>
        </li>
      }
    </ul>
  </section>
}
