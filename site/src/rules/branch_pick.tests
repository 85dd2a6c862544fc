import ./draft { SkillDraft }
import ./fixtures { graph_of, skill }

fn tart_map(needs: Str) -> SkillMap {
  parts = ["a", "b", "c", "d", "e"].map(id => skill(id, 1))
  SkillMap("map", "Map", graph: graph_of(parts + [skill("tart", 1, needs)]))
}

fn tart_of(map: SkillMap) -> Skill { map.graph.get("tart") else panic("the map has its tart") }

fn chosen(map: SkillMap) -> Text { tart_of(map).forks().map(fork => fork.chosen).join(" ") }

// The second of two forks that are just alike.
fn pick_in_twin() -> Pick {
  Pick { shown: tart_of(tart_map("a|b c a|b d")), need: 2, option: "b" }
}

test "a pick finds its fork however the same needs are listed" {
  var map = tart_map(each("a|b c a|b d", "c d a|b a|b", "a|b a|b d c", "d c d a|b b|a"))
  expect pick_in_twin().make(edit map) and chosen(map) == "a b"
}

test "a pick goes ahead after an edit of the hours, which moves the forks" {
  var map = tart_map("a|b c a|b d")
  SkillDraft { ..SkillDraft.of(tart_of(map)), hours: "2" }.save(edit map)
  expect pick_in_twin().make(edit map) and chosen(map) == "a b"
}

test "a pick goes ahead after another pick, even the same one" {
  var map = tart_map("a|b c a|b d")
  map.choose([Branch { skill: "tart", need: 0, option: "b" }])
  for _ in 0..2 {
    expect pick_in_twin().make(edit map) and chosen(map) == "b b"
  }
}

test "a pick is refused once a prerequisite or an alternative has come or gone" {
  before = tart_map(
    each("a|b c a|b d e", "a|b c a|b", "a|b|e c a|b d", "a|b c a|e d", "c d a|b", "a|b c a|b d a|b")
  )

  var map = copy before
  expect not pick_in_twin().make(edit map) and map == before
}

test "a deletion stops a pick only if it's of the skill, or of one that it needs" {
  deleted = each("tart", "a", "b", "c", "e")
  var map = tart_map("a|b c a|b d")
  map.delete_skill(deleted)
  expect pick_in_twin().make(edit map) == (deleted == "e")
}
