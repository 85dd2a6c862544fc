// A goal's deadline: how it stands, and the dialog in which it's set.
import time { Date }
import widgets/dialog
import ../rules/deadline { judge, least_pace }
import ../rules/hours { Hours }
import ../rules/skill { Skill, SkillId }
import ../session
import ../today

var dated: Skill? = none

pub fn open(goal: Skill) { @dated = goal }

fn close() { @dated = none }

// If another tab deletes the open map, the date mustn't land in the one that takes its place.
task close_with_map {
  restart on session.map.id

  close()
}

pub view DeadlineDialog() {
  if @dated is some(goal) {
    <dialog.Dialog aria-label="Deadline for {goal.name}" on.close={close()}>
      <h2>"Deadline for {goal.name}"</h2>
      <Form id={goal.id}/>
    </dialog.Dialog>
  }
}

view Form(id: SkillId) {
  var entered = session.map.deadline_of(id)

  fn save(due: Date?) {
    session.set_deadline(id, due)
    close()
  }

  <form on.submit={save(@entered)}>
    <label>"Date" <input type="date" autofocus value={edit @entered}/></label>
    <footer>
      if session.map.deadline_of(id) is not none {
        <button type="button" class="ghost danger clear" on.click={save(none)}>"Clear"</button>
      }
      <button type="button" on.click={close()}>"Cancel"</button>
      <button class="primary">"Save"</button>
    </footer>
  </form>
}

// `hours` is all the study from now until the goal is reached.
pub view Prospect(id: SkillId, hours: Hours, due: Date) {
  live verdict = judge(session.weeks, hours, due)

  <div class="prospect">
    <span
      class="verdict badge"
      class.success={@verdict is :on_time}
      class.warning={@verdict is :tight}
      class.danger={@verdict is :late}
    >
      {@verdict.label}
    </span>
    <span class="due muted">"Due {today.show_day(due.day_number())}"</span>
    if @verdict is not :on_time {
      if least_pace(session.weeks, hours, due) is some(pace) {
        <button class="small remedy" on.click={session.take_offered_pace(id, pace)}>
          "Set {pace} hours a week"
        </button>
      } else if @verdict is :late {
        <span class="remedy muted">"No pace would put it on time."</span>
      }
    }
  </div>
}
