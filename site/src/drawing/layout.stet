// Where the map's boxes, forks and lines go. It depends only on the skills and their needs, so
// nothing moves as someone marks skills or picks branches.
import ../rules/skill { Need, Skill, SkillId }
import ../rules/skill_graph { Branch, SkillGraph }
import ./columns { arrange, box_height, height_of }

pub const box_width = 138

const gap = 76
const margin = 22
const fork_inset = 16

pub data Point { x: Int, y: Int }

// The line from one option to the need that it can meet. It bends once between each two columns.
pub data Link { key branch: Branch, bends: List<(Point, Point)>, end: Point }

pub data Layout {
  width: Int,
  height: Int,
  boxes: Map<SkillId, Point> = Map(),  // A box's point is the middle of its left side.
  links: List<Link> = [],
  forks: List<Point> = [],
}

pub fn Layout.of(graph: SkillGraph) -> Layout {
  arranged = arrange(graph)
  var layout = Layout {
    width: max(arranged.size, 1) * (box_width + gap) - gap + 2 * margin,
    height: height_of(arranged) + 2 * margin,
  }

  var tracks = Map<SkillId, List<Point>>()
  for at, column in arranged {
    for cell in column {
      point = Point { x: margin + at * (box_width + gap), y: margin + cell.y }
      tracks.get_or_insert(cell.id, []).push(point)
      if not cell.is_track { layout.boxes[cell.id] = point }
    }
  }

  for skill in graph.skills { layout.join_needs(skill, tracks) }
  layout
}

// Each need has a place of its own on the box's side, where all of its options come together.
fn Layout.join_needs(edit self, skill: Skill, tracks: Map<SkillId, List<Point>>) {
  box = @boxes[skill.id]
  count = skill.needs.size
  order =
    List.filled_by(count, at => at).sorted_by(at => arriving_height(skill.needs[at], box, tracks))
  for place, at in order {
    need = skill.needs[at]
    end = Point { x: box.x, y: box.y + (2 * place + 1 - count) * (box_height - 4) / (2 * count) }
    junction = Point { ..end, x: end.x - if need.is_fork() { fork_inset } else { 0 } }
    if need.is_fork() { @forks.push(junction) }
    for option in Set.of(need.options) {
      bends = bends_along(tracks[option].filter(point => point.x < box.x), junction)
      @links.push(Link { branch: Branch { skill: skill.id, need: at, option }, bends, end })
    }
  }
}

fn arriving_height(need: Need, box: Point, tracks: Map<SkillId, List<Point>>) -> Int {
  arrivals = need.options.filter_map(id => tracks[id].last_where(point => point.x < box.x)?.y)
  arrivals.sum() / arrivals.size
}

fn bends_along(track: [Point], end: Point) -> List<(Point, Point)> {
  List.filled_by(track.size, at => {
    (Point { ..track[at], x: track[at].x + box_width }, track.get(at + 1) else end)
  })
}

// The link as an SVG path, `shift` below its middle, so that several can run side by side.
pub fn Link.path(self, shift: Int = 0) -> Text {
  var path = ""
  for (from, to) in @bends {
    // On a slope, lines have to shift sideways as well to stay apart.
    middle = (from.x + to.x) / 2 - shift * (to.y - from.y).clamp(-1, 1)
    (start, finish) = (from.y + shift, to.y + shift)
    path.add(if path.is_empty() { "M" } else { "L" })
    path.add("{from.x} {start} C{middle} {start} {middle} {finish} {to.x} {finish} ")
  }

  "{path}L{@end.x} {@end.y + shift}"
}
