import ./fixtures { graph_of, skill }

fn mended(names: [Str]) -> List<Text> {
  var graph =
    graph_of(List.filled_by(names.size, at => Skill { ..skill("s{at}", 1), name: names[at] }))
  mend_names(edit graph)
  graph.skills.map(it => it.name)
}

test "only blank and repeated names are changed, and never to one that's in use" {
  expect mended(["Bread", " bread", "\u{a0}", "Jam"])
    == ["Bread", "bread 2", "Unnamed skill 3", "Jam"]
  expect mended(["Bread", "Bread", "Bread 2"]) == ["Bread", "Bread 2*", "Bread 2"]
  expect mended(["Pâté", "Pate"]) == ["Pâté", "Pate"]
}
