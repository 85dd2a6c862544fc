import ./fixtures { graph_of, skill }

// The outlook for a tart with these needs, once "a" is known too.
fn tart_outlook(needs: Str, known: [Str] = []) -> Outlook {
  tart = skill("tart", 1, needs)
  parts = ["a", "b", "c"].map(id => skill(id, 1))
  var map = SkillMap("map", "Map", graph: graph_of(parts + [tart]))
  for id in known { map.set_known(id, true) }
  outlook_of(map, tart, "a")
}

test "a skill that's known or within reach already says so" {
  expect tart_outlook("a b", known: ["tart"]) == :known
  expect tart_outlook("a|b", known: ["b"]) == :within_reach
}

test "a skill comes within reach if the one that's learned meets all that's left" {
  expect tart_outlook("a b|a c", known: ["c"]) == :comes_within_reach
}

test "the needs that are left are counted, and those with the same options only once" {
  expect tart_outlook("a b c") == :needs_more(2)
  expect tart_outlook("a b c", known: ["a", "c"]) == :needs_more(1)
  expect tart_outlook("a b b") == :needs_more(1) and tart_outlook("a b|c c|b") == :needs_more(1)
}

// README.md lists this among the limits.
test "two different needs count as two, though one skill would meet both" {
  expect tart_outlook("a b b|c") == :needs_more(2)
}
