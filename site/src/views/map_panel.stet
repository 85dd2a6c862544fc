// The whole map, drawn like a transit map, with a colored line along the route to each goal.
import page
import extra/zoomable { Zoom, Zoomable }
import ../drawing/layout { Layout, Link, Point, box_width }
import ../session
import ./station { Station }

const most_zoom = 16.0
const readable_fit = 0.75
const largest_fit = 1.4
const line_spacing = 4
const widest_bundle = 16

pub view MapPanel() {
  <section aria-label="Map">
    <div id="map-frame" class="frame"><Drawing key={session.map.id}/></div>
    <ul class="legend" aria-label="Legend">
      <li class="known">"Known"</li>
      <li class="within-reach">"Within reach"</li>
      <li class="planned">"In your plan"</li>
      <li class="shared">"Serves several goals"</li>
      <li class="other-branch">"Branch not taken"</li>
      <li class="hint">"Press a skill to center it."</li>
    </ul>
  </section>
}

view Drawing() {
  live graph = session.map.graph
  live layout = Layout.of(@graph)

  // The whole map would be too small to read in a narrow window, so there it starts zoomed in.
  var zoom = Zoom(scale: min(readable_fit * F64(@layout.width) / F64(Window.size().0), most_zoom))

  task follow_center {
    restart on session.center?.id

    if @zoom.scale <= 1.0 { return }
    _ = await Window.next_frame()  // The frame can't be measured until it has been drawn.
    box = @layout.boxes.get(session.center?.id else return) else return
    @zoom = zoom_around(box, @layout, @zoom.scale, page.rect("#map-frame") else return)
  }

  <Zoomable label="Skill map" fills={true} most={most_zoom} zoom={edit @zoom}>
    <svg
      viewBox="0 0 {@layout.width} {@layout.height}"
      width={F64(@layout.width) * largest_fit}
      height={F64(@layout.height) * largest_fit}
    >
      for link in @layout.links { <Track link={link}/> }
      for link in @layout.links { <GoalLines link={link}/> }
      for at, fork in @layout.forks key at {
        <g class="fork" transform="translate({fork.x} {fork.y})" aria-hidden="true">
          <rect x="-11" y="-7" width="22" height="14" rx="7"/>
          <text y="3">"or"</text>
        </g>
      }
      for skill in @graph.skills { <Station skill={skill} at={@layout.boxes[skill.id]}/> }
    </svg>
  </Zoomable>
}

// Puts a box as near to the middle of the frame as the map's edges allow.
fn zoom_around(box: Point, layout: Layout, scale: F64, frame: page.Rect) -> Zoom {
  (width, height) = (F64(layout.width), F64(layout.height))
  fit = min(frame.width / width, frame.height / height)
  x = middle_for(F64(box.x + box_width / 2) * fit, width * fit, frame.width, scale)
  y = middle_for(F64(box.y) * fit, height * fit, frame.height, scale)
  Zoom(scale: scale, x: x, y: y)
}

// A Zoom counts in shares of the frame, in the middle of which the map is drawn `size` pixels long.
fn middle_for(pixel: F64, size: F64, frame: F64, scale: F64) -> F64 {
  slack = max(size - frame / scale, 0.0) / 2.0
  0.5 + (pixel - size / 2.0).clamp(-slack, slack) / frame
}

view Track(link: Link) {
  branch = link.branch

  <path
    class="track"
    class.covered={not session.map.goals_along(branch, session.plan).is_empty()}
    class.spare={not session.map.takes(branch)}
    class.traveled={session.map.known.has(branch.option)}
    class.near={session.center?.id == branch.skill or session.center?.id == branch.option}
    d={link.path()}
    data-from={branch.option}
    data-to={branch.skill}
  />
}

// Every link from a skill gives a goal the same lane, so no line hides another on a shared track.
view GoalLines(link: Link) {
  live lanes = session.plan.goals_served(link.branch.option)

  for goal in session.map.goals_along(link.branch, session.plan) {
    lane = @lanes.find(goal.skill) else continue
    bundle = min(@lanes.size * line_spacing, widest_bundle)
    <path
      class="goal-line line-{goal.color}"
      d={link.path(shift: (2 * lane + 1 - @lanes.size) * bundle / (2 * @lanes.size))}
      data-from={link.branch.option}
      data-to={link.branch.skill}
    />
  }
}
