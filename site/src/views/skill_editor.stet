// The dialog in which a skill is added, changed or deleted.
import icons { Icon }
import page
import widgets/combobox { MultiSelect, Option }
import widgets/dialog
import ../commands
import ../rules/draft { NeedField, Problem, SkillDraft }
import ../rules/names { is_blank, is_found_by }
import ../rules/skill { Skill }
import ../session
import ./map_dialog { map_dialog }

data Editing { title: Text, draft: SkillDraft }

const no_match = "No skill that it could need has that name."

live modal = map_dialog<Editing>()

pub fn add_skill() { edit_draft("New skill", SkillDraft { id: page.uuid() }) }

pub fn add_before(skill: Skill) {
  edit_draft("New skill before {skill.name}", SkillDraft { id: page.uuid(), needed_by: skill.id })
}

pub fn add_after(skill: Skill) {
  required = NeedField { ids: [skill.id] }
  edit_draft("New skill after {skill.name}", SkillDraft { id: page.uuid(), required })
}

pub fn change(skill: Skill) { edit_draft("Edit {skill.name}", SkillDraft.of(skill)) }

fn edit_draft(title: Str, draft: SkillDraft) { @modal.open(Editing { title, draft }) }

pub view SkillEditor() {
  if @modal.subject is some(editing) {
    // In this kind of dialog, a stray click outside doesn't throw the entries away.
    <dialog.AlertDialog aria-label={editing.title} on.close={@modal.close()}>
      <h2>{editing.title}</h2>
      <Form initial={editing.draft}/>
    </dialog.AlertDialog>
  }
}

view Form(initial: SkillDraft) {
  var entered = copy initial
  var problem: Problem? = none

  fn save() {
    commands.save_skill(@entered) catch refusal {
      @problem = refusal
      return
    }

    @modal.close()
  }

  fn delete() {
    commands.delete_skill(initial.id)
    @modal.close()
  }

  <form on.submit={save()} on.input={@problem = none}>
    <div class="basics">
      <label>"Name" <input autofocus autocomplete="off" value={edit @entered.name}/></label>
      <label>
        "Hours" <input inputmode="decimal" autocomplete="off" value={edit @entered.hours}/>
      </label>
    </div>
    <label>
      "How will you know that you have it?"
      <input placeholder="Optional" value={edit @entered.note}/>
    </label>
    <NeedInputs entered={edit @entered}/>
    if @problem is some(problem) { <p class="alert danger" role="alert">{problem.message}</p> }
    <footer>
      if session.map.graph.get(initial.id) is not none {
        <button type="button" class="ghost danger delete" on.click={delete()}>"Delete"</button>
      }
      <button type="button" on.click={@modal.close()}>"Cancel"</button>
      <button class="primary">"Save"</button>
    </footer>
  </form>
}

view NeedInputs(edit entered: SkillDraft) {
  live candidates = @entered.candidates(session.map.graph)

  // What's in a field may stop the save, so it has to show even if there's nothing left to pick.
  live is_unused = (@entered.forks + [@entered.required]).all(field => field == NeedField {})

  if @candidates.is_empty() and @is_unused { return }
  <NeedInput label="Needs all of" candidates={@candidates} field={edit @entered.required}/>
  for at in 0..@entered.forks.size {
    label = if at == 0 { "Needs any one of" } else { "And any one of (set {at + 1})" }
    <NeedInput label={label} candidates={@candidates} field={edit @entered.forks[at]}/>
  }
  <button type="button" class="ghost small more" on.click={@entered.forks.push(NeedField {})}>
    <Icon name={icons.split}/>"Add a set of alternatives"
  </button>
}

view NeedInput(label: Str, candidates: [Skill], edit field: NeedField) {
  live matches = candidates.filter(skill => is_found_by(skill.name, @field.typed))

  <div class="picker">
    <span aria-hidden="true">{label}</span>
    <MultiSelect
      aria-label={label}
      placeholder="Search"
      no_options={if is_blank(@field.typed) { "" } else { no_match }}
      chosen={@field.ids.map(id => Option { value: id, label: session.name_of(id) })}
      options={@matches.map(skill => Option { value: skill.id, label: skill.name })}
      on.search={@field.typed = value}
      on.change={@field.ids = value.map(option => option.value)}
    />
  </div>
}
