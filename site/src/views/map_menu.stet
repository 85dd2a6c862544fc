// The menu that switches between maps, and makes, names, exports and deletes them.
import browser
import icons { Icon }
import json
import page
import unicode
import uploads
import widgets/dialog
import widgets/menus { Menu, MenuItem, RadioItem }
import ../commands
import ../rules/library { NameTaken }
import ../rules/loading/refusal { explain_refusal }
import ../rules/names { MapName }
import ../rules/skill_map { SkillMap }
import ../session

type Question = new_name | rename | file

pub view MapMenu() {
  var asking: Question? = none

  <Menu class="ghost switcher" aria-label="Maps: {session.map.name}">
    view label() {
      <span class="map-name">{session.map.name}</span><Icon name={icons.chevron_down}/>
    }
    for map in session.maps {
      <RadioItem checked={map.id == session.map.id} on.click={session.open_map(map.id)}>
        {map.name}
      </RadioItem>
    }
    <hr/>
    <MenuItem on.click={@asking = :new_name}>"New map…"</MenuItem>
    <MenuItem on.click={@asking = :file}>"Import a map…"</MenuItem>
    <hr/>
    <MenuItem on.click={@asking = :rename}>"Rename this map…"</MenuItem>
    <MenuItem on.click={download(session.map)}>"Export this map"</MenuItem>
    <MenuItem disabled={session.maps.size == 1} on.click={ask_to_delete()}>
      "Delete this map…"
    </MenuItem>
  </Menu>
  match @asking {
    some(:new_name) => <NameDialog is_new={true} on.close={@asking = none}/>
    some(:rename) => <NameDialog key={session.map.id} is_new={false} on.close={@asking = none}/>
    some(:file) => <ImportDialog on.close={@asking = none}/>
    none => {}
  }
}

fn download(map: SkillMap) { Files.download(File([json.encode(map)], "{map.name}.json")) }

action ask_to_delete() {
  skip if running

  // Another map may be open by the time of the answer.
  map = copy session.map
  is_sure = await dialog.confirm(
    "Delete {map.name}?",
    detail: "Undo can bring it back only until you reload or close this tab, or change something in another.",
    accept: "Delete",
    is_destructive: true,
  )

  if is_sure { commands.delete_map(map) }
}

view NameDialog(is_new: Bool, on.close) {
  var typed: Text = if is_new { "" } else { session.map.name }
  var is_taken = false
  live title = if is_new { "New map" } else { "Rename this map" }
  live name = MapName.of(Text(unicode.trim(@typed)))

  fn save() {
    entered = copy (@name else return)
    {
      if is_new {
        commands.start_map(SkillMap(page.uuid(), entered))
      } else {
        commands.rename_map(entered)
      }
    } catch NameTaken(_) {
      @is_taken = true
      return
    }

    on.close()
  }

  <dialog.Dialog aria-label={@title} on.close={on.close()}>
    <h2>{@title}</h2>
    <form on.submit={save()} on.input={@is_taken = false}>
      <label>
        "What are you learning?" <input autofocus autocomplete="off" value={edit @typed}/>
      </label>
      if @is_taken {
        <p class="alert danger" role="alert">"Another map has that name."</p>
      }
      <footer>
        <button type="button" on.click={on.close()}>"Cancel"</button>
        <button class="primary" disabled={@name is none}>"Save"</button>
      </footer>
    </form>
  </dialog.Dialog>
}

view ImportDialog(on.close) {
  var refusal: Text? = none

  action read_map(file: File) {
    skip if running

    // A file that isn't text is no more a map than an empty one is.
    text = await Files.read_text(file) else ""
    if SkillMap.from_file(text) is some(map) {
      // With an id of its own, it can't replace the map that it was exported from.
      commands.import_map(map.with_id(page.uuid()))
      await on.close()
    } else {
      @refusal = explain_refusal(text)
    }
  }

  <dialog.Dialog aria-label="Import a map" on.close={on.close()}>
    <h2>"Import a map"</h2>
    <form>
      <uploads.DropZone class="empty" on.files={for file in value { read_map(file) }}>
        <p>"Drop a file that this page exported."</p>
        <uploads.FileButton
          accept=".json"
          multiple={false}
          on.files={for file in value { read_map(file) }}
        >
          "Choose a file"
        </uploads.FileButton>
      </uploads.DropZone>
      if @refusal is some(refusal) {
        <p class="alert danger" role="alert">{refusal}</p>
      }
      <footer><button type="button" on.click={on.close()}>"Cancel"</button></footer>
    </form>
  </dialog.Dialog>
}
