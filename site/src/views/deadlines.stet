// A goal's deadline: how it stands, and the dialog in which it's set.
import time { Date }
import widgets/dialog
import ../commands
import ../rules/deadline { judge, least_pace }
import ../rules/hours { Hours }
import ../rules/skill { Skill, SkillId }
import ../session
import ../today
import ./map_dialog { map_dialog }

live modal = map_dialog<Skill>()

pub fn open(goal: Skill) { @modal.open(goal) }

pub view DeadlineDialog() {
  if @modal.subject is some(goal) {
    <dialog.Dialog aria-label="Deadline for {goal.name}" on.close={@modal.close()}>
      <h2>"Deadline for {goal.name}"</h2>
      <Form id={goal.id}/>
    </dialog.Dialog>
  }
}

view Form(id: SkillId) {
  var entered = session.map.deadline_of(id)

  fn save(due: Date?) {
    commands.set_deadline(id, due)
    @modal.close()
  }

  <form on.submit={save(@entered)}>
    <label>"Date" <input type="date" autofocus value={edit @entered}/></label>
    <footer>
      if session.map.deadline_of(id) is not none {
        <button type="button" class="ghost danger clear" on.click={save(none)}>"Clear"</button>
      }
      <button type="button" on.click={@modal.close()}>"Cancel"</button>
      <button class="primary">"Save"</button>
    </footer>
  </form>
}

// `hours` is all the study from now until the goal is reached.
pub view Prospect(id: SkillId, hours: Hours, due: Date) {
  live verdict = judge(session.weeks, hours, due)

  <div class="prospect">
    <span
      class="verdict badge"
      class.success={@verdict is :on_time}
      class.warning={@verdict is :tight}
      class.danger={@verdict is :late}
    >
      {@verdict.label}
    </span>
    <span class="due muted">"Due {today.show_day(due.day_number())}"</span>
    if @verdict is not :on_time {
      if least_pace(session.weeks, hours, due) is some(pace) {
        <button class="small remedy" on.click={commands.take_offered_pace(id, pace)}>
          "Set {pace} hours a week"
        </button>
      } else if @verdict is :late {
        <span class="remedy muted">"No pace would put it on time."</span>
      }
    }
  </div>
}
