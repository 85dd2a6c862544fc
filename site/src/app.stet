import icons { Icon }
import widgets/dialog
import widgets/toasts
import widgets/tooltips
import ./rules/library { Library }
import ./session
import ./unread
import ./views/center_panel { CenterPanel }
import ./views/deadlines { DeadlineDialog }
import ./views/map_menu { MapMenu }
import ./views/map_panel { MapPanel }
import ./views/plan_panel { PlanPanel }
import ./views/practice_log { PracticeLog }
import ./views/skill_editor { SkillEditor }
import ./views/toolbar { Toolbar }
import ./views/unread_notice { UnreadNotice }

// Undo doesn't outlast a reload or another tab's save, so a whole map goes only after a yes.
claim before Library.delete(_, _) { dialog.confirm returned true }

// The same goes for text that couldn't be read, in both of the places where it's kept. The
// last line stops any other code from removing its keys.
claim before Library.discard(_, _) { dialog.confirm returned true }
claim before unread.discard(_) { dialog.confirm returned true }
claim before Storage.set(_, _, value) { value is not none or dialog.confirm returned true }

view Page() {
  <div class="app" on.keydown={toolbar.press(event)}>
    <header>
      <h1><Icon name={icons.waypoints}/>"What to Learn Next"</h1>
      <MapMenu/>
      <Toolbar/>
      <UnreadNotice/>
    </header>
    if session.map.graph.skills.is_empty() {
      <BlankMap/>
    } else {
      <main class="panels">
        <MapPanel/>
        <CenterPanel/>
        <PlanPanel/>
      </main>
    }
    <SkillEditor/>
    <PracticeLog/>
    <DeadlineDialog/>
    <dialog.ConfirmDialog/>
    <toasts.ToastList/>
    <tooltips.Tooltips/>
  </div>
}

view BlankMap() {
  <main class="blank">
    <h2>"What do you want to be able to make?"</h2>
    <p>
      "Start with the ambitious project. Then work backward, adding what it needs, "
      "until you come to things that you can do today."
    </p>
    <button class="primary" on.click={skill_editor.add_skill()}>
      <Icon name={icons.flag}/>"Add your goal"
    </button>
  </main>
}
