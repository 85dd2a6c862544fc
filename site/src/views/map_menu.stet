// The menu that switches between maps, and makes, names, exports and deletes them.
import browser
import icons { Icon }
import json
import page
import unicode
import uploads
import widgets/dialog
import widgets/menus { Menu, MenuItem, RadioItem }
import ../rules/names { MapName }
import ../rules/skill_map { SkillMap }
import ../session

type Question = new_name | rename | file

pub view MapMenu() {
  var asking: Question? = none

  <Menu class="ghost switcher" aria-label="Maps: {session.map.name}">
    view label() {
      <span class="map-name">{session.map.name}</span><Icon name={icons.chevron_down}/>
    }
    for map in session.maps {
      <RadioItem checked={map.id == session.map.id} on.click={session.open_map(map.id)}>
        {map.name}
      </RadioItem>
    }
    <hr/>
    <MenuItem on.click={@asking = :new_name}>"New map…"</MenuItem>
    <MenuItem on.click={@asking = :file}>"Import a map…"</MenuItem>
    <hr/>
    <MenuItem on.click={@asking = :rename}>"Rename this map…"</MenuItem>
    <MenuItem on.click={download(session.map)}>"Export this map"</MenuItem>
    <MenuItem disabled={session.maps.size == 1} on.click={ask_to_delete()}>
      "Delete this map…"
    </MenuItem>
  </Menu>
  match @asking {
    some(:new_name) => <NameDialog
      title="New map"
      initial=""
      on.save={session.add_map(SkillMap(page.uuid(), value))}
      on.close={@asking = none}
    />
    some(:rename) => <NameDialog
      key={session.map.id}
      title="Rename this map"
      initial={session.map.name}
      on.save={session.rename_map(value)}
      on.close={@asking = none}
    />
    some(:file) => <ImportDialog on.close={@asking = none}/>
    none => {}
  }
}

fn download(map: SkillMap) { Files.download(File([json.encode(map)], "{map.name}.json")) }

action ask_to_delete() {
  skip if running

  // Another map may be open by the time of the answer.
  map = copy session.map
  is_sure = await dialog.confirm(
    "Delete {map.name}?",
    detail: "Undo can bring it back only until you reload or close this tab, or change something in another.",
    accept: "Delete",
    is_destructive: true,
  )

  if is_sure { session.delete_map(map) }
}

view NameDialog(title: Str, initial: Str, on.save: MapName, on.close) {
  var typed = Text(initial)
  live name = MapName.of(Text(unicode.trim(@typed)))

  fn save() {
    on.save(@name else return)
    on.close()
  }

  <dialog.Dialog aria-label={title} on.close={on.close()}>
    <h2>{title}</h2>
    <form on.submit={save()}>
      <label>
        "What are you learning?" <input autofocus autocomplete="off" value={edit @typed}/>
      </label>
      <footer>
        <button type="button" on.click={on.close()}>"Cancel"</button>
        <button class="primary" disabled={@name is none}>"Save"</button>
      </footer>
    </form>
  </dialog.Dialog>
}

view ImportDialog(on.close) {
  var is_refused = false

  action read_map(file: File) {
    skip if running

    text = await Files.read_text(file)
    if text is some(saved) and SkillMap.from_file(saved) is some(map) {
      // With an id of its own, it can't replace the map that it was exported from.
      session.add_map(map.with_id(page.uuid()))
      await on.close()
    } else {
      @is_refused = true
    }
  }

  <dialog.Dialog aria-label="Import a map" on.close={on.close()}>
    <h2>"Import a map"</h2>
    <form>
      <uploads.DropZone class="empty" on.files={for file in value { read_map(file) }}>
        <p>"Drop a file that this page exported."</p>
        <uploads.FileButton
          accept=".json"
          multiple={false}
          on.files={for file in value { read_map(file) }}
        >
          "Choose a file"
        </uploads.FileButton>
      </uploads.DropZone>
      if @is_refused {
        <p class="alert danger" role="alert">"That file isn't a map that this page can read."</p>
      }
      <footer><button type="button" on.click={on.close()}>"Cancel"</button></footer>
    </form>
  </dialog.Dialog>
}
