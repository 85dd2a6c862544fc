// The page's commands, with their buttons, their keys and the palette that finds them.
import icons { Icon }
import widgets/combobox { Combobox }
import widgets/dialog
import widgets/shortcuts { Command }
import ../history
import ../rules/names { is_found_by }
import ../rules/skill { SkillId }
import ../session
import ./parts
import ./skill_editor

type Action = find | add | undo | redo | center(SkillId)

var listener = shortcuts.Listener()
var is_finding = false

const commands: List<Command<Action>> = [
  Command { id: :find, label: "Find a skill", keys: "/" },
  Command { id: :add, label: "Add a skill", keys: "n" },
  Command { id: :undo, label: "Undo", keys: "mod+z" },
  Command { id: :redo, label: "Redo", keys: "mod+shift+z" },
]

pub fn press(key: KeyEvent) {
  if @listener.press(key, commands) is some(chosen) { run(chosen) }
}

fn run(chosen: Action) {
  match chosen {
    :find => @is_finding = true
    :add => skill_editor.add_skill()
    :undo => history.undo_change()
    :redo => history.redo_change()
    :center(id) => parts.show_skill(id)
  }
}

pub view Toolbar() {
  <div class="toolbar">
    <button class="ghost" aria-label="Find a skill" on.click={run(:find)}>
      <Icon name={icons.search}/><span class="wide-only">"Find a skill"</span>
    </button>
    <button
      class="ghost icon"
      aria-label="Undo"
      data-tip="Undo"
      disabled={not history.changes.can_undo()}
      on.click={run(:undo)}
    >
      <Icon name={icons.undo_2}/>
    </button>
    <button
      class="ghost icon"
      aria-label="Redo"
      data-tip="Redo"
      disabled={not history.changes.can_redo()}
      on.click={run(:redo)}
    >
      <Icon name={icons.redo_2}/>
    </button>
    <button aria-label="Add a skill" on.click={run(:add)}>
      <Icon name={icons.plus}/><span class="wide-only">"Add a skill"</span>
    </button>
  </div>
  if @is_finding { <Palette/> }
}

// shortcuts.Palette does its own matching, in which a stray space counts.
view Palette() {
  var typed = ""
  live skills = session.map.graph.skills.map(skill => Command {
    id: Action.center(skill.id),
    label: skill.name,
  })

  live choices = @skills + commands

  fn pick(chosen: Action) {
    @is_finding = false
    run(chosen)
  }

  <dialog.Dialog class="palette" aria-label="Commands" on.close={@is_finding = false}>
    <Combobox
      autofocus
      aria-label="Commands"
      placeholder="Search commands"
      popup_label="Commands"
      mode={:always_open}
      text={@typed}
      options={@choices.filter(command => is_found_by(command.label, @typed))}
      on.input={@typed = value}
      on.pick={pick(value.id)}
    >
      view row(command) {
        {command.label}
        if not command.keys.is_empty() { " " <shortcuts.KeyCaps keys={command.keys}/> }
      }
    </Combobox>
  </dialog.Dialog>
}
