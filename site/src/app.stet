import icons { Icon }
import ./views/center_panel { CenterPanel }
import ./views/map_panel { MapPanel }
import ./views/plan_panel { PlanPanel }

view Page() {
  <div class="app">
    <header>
      <h1><Icon name={icons.waypoints}/>"What to Learn Next"</h1>
    </header>
    <main>
      <MapPanel/>
      <CenterPanel/>
      <PlanPanel/>
    </main>
  </div>
}
