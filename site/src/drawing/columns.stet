// Arranges a graph in columns, with each skill to the right of all that it builds on.
import ../rules/skill { SkillId }
import ../rules/skill_graph { SkillGraph }

pub const box_height = 46

const box_room = box_height + 14
const track_room = 16
const sweeps = 8

// A skill's box, or the track by which its lines cross a later column, clear of the boxes there.
pub data Cell {
  id: SkillId,
  is_track: Bool,
  sources: List<SkillId>,  // These are the cells that lead to it from the column before.
  y: Int = 0,
}

fn Cell.room(self) -> Int {
  if @is_track { track_room } else { box_room }
}

pub fn height_of(columns: [List<Cell>]) -> Int {
  columns.map(column => column.sum(cell => cell.room())).max() else 0
}

// Sweeps to and fro, moving each cell toward those that it's joined to, which untangles the lines.
pub fn arrange(graph: SkillGraph) -> List<List<Cell>> {
  var columns = fill_columns(graph)
  height = height_of(columns)
  for edit column in columns { spread(edit column, height) }
  for _ in 0..sweeps {
    for at in 1..columns.size { settle(edit columns, at, :left, height) }
    for at in reverse 1..columns.size { settle(edit columns, at - 1, :both, height) }
  }

  columns
}

fn fill_columns(graph: SkillGraph) -> List<List<Cell>> {
  var columns = List<List<Cell>>(), first = Map<SkillId, Int>(), last = Map<SkillId, Int>()
  for skill in graph.skills {
    sources = skill.needs.flat_map(need => need.options)
    at = sources.map(id => first[id] + 1).max() else 0
    if at == columns.size { columns.push([]) }
    columns[at].push(Cell { id: skill.id, is_track: false, sources })
    first[skill.id] = at
    last[skill.id] = at
    for id in sources {
      while last[id] < at - 1 {
        last[id] += 1
        columns[last[id]].push(Cell { id, is_track: true, sources: [id] })
      }
    }
  }

  columns
}

type Pull = left | both

fn settle(edit columns: List<List<Cell>>, at: Int, pull: Pull, height: Int) {
  var column = copy columns[at]
  for edit cell in column {
    var joined = List<Cell>()
    if at > 0 {
      joined.append(columns[at - 1].filter(it => cell.sources.has(it.id)))
    }

    if pull is :both {
      joined.append(columns[at + 1].filter(it => it.sources.has(cell.id)))
    }

    if not joined.is_empty() { cell.y = joined.sum(it => it.y) / joined.size }
  }

  spread(edit column, height)
  columns[at] = column
}

// Moves cells apart until none overlap and all fit. Pushing only down would make the picture sag,
// so each ends up halfway between where pushing down and pushing up would put it.
fn spread(edit column: List<Cell>, height: Int) {
  column.sort_by(cell => cell.y)
  spare = height - column.sum(cell => cell.room())
  var packed = List<Int>(), top = 0
  for cell in column {
    packed.push(top + cell.room() / 2)
    top += cell.room()
  }

  drops = List.filled_by(column.size, at => (column[at].y - packed[at]).clamp(0, spare))
  for at in 0..column.size {
    pushed_down = drops[..at + 1].max() else 0
    pushed_up = drops[at..].min() else 0
    column[at].y = packed[at] + (pushed_down + pushed_up) / 2
  }
}
