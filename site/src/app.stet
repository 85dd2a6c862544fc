import icons { Icon }
import widgets/toasts
import widgets/tooltips
import ./views/center_panel { CenterPanel }
import ./views/map_panel { MapPanel }
import ./views/plan_panel { PlanPanel }
import ./views/skill_editor { SkillEditor }
import ./views/toolbar { Toolbar }

view Page() {
  <div class="app" on.keydown={toolbar.press(event)}>
    <header>
      <h1><Icon name={icons.waypoints}/>"What to Learn Next"</h1>
      <Toolbar/>
    </header>
    <main>
      <MapPanel/>
      <CenterPanel/>
      <PlanPanel/>
    </main>
    <SkillEditor/>
    <toasts.ToastList/>
    <tooltips.Tooltips/>
  </div>
}
