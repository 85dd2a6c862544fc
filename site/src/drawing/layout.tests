import ../rules/fixtures { Sketch, bakery, graph_of, learner_of, skill }

test "a chain is a straight line" {
  layout = Layout.of(graph_of([skill("a", 1), skill("b", 1, "a")]))
  expect layout.boxes.values() == [Point { x: 22, y: 52 }, Point { x: 236, y: 52 }]
  expect layout.links.map(link => link.path()) == ["M160 52 C198 52 198 52 236 52 L236 52"]
}

test "a fork's branches meet, and other needs arrive apart" {
  layout = Layout.of(bakery())
  into_dough = layout.links.filter(link => link.branch.skill == "dough")
  into_pizza = layout.links.filter(link => link.branch.skill == "pizza")
  expect into_dough[0].end == into_dough[1].end and into_pizza[0].end != into_pizza[1].end
  expect layout.forks.map(fork => fork.y) == [into_dough[0].end.y]
}

test "every box is inside the picture, and clear of the others" (sketches: List<Sketch>) {
  layout = Layout.of(learner_of(sketches).graph)
  expect layout.boxes.size == sketches.size
  for _, box in layout.boxes {
    expect 0 < box.x < layout.width - box_width
    expect box_height / 2 < box.y < layout.height - box_height / 2
    expect layout.boxes.count((_, it) => it.x == box.x and (it.y - box.y).abs() <= box_height) == 1
  }
}

test "a line joins its two skills, and passes behind no other" (sketches: List<Sketch>) {
  layout = Layout.of(learner_of(sketches).graph)
  for link in layout.links {
    (from, to) = (layout.boxes[link.branch.option], layout.boxes[link.branch.skill])
    expect from.x < to.x and link.bends[0].0 == Point { x: from.x + box_width, y: from.y }
    expect link.end.x == to.x and (link.end.y - to.y).abs() < box_height / 2
    for (exit, _) in link.bends[1..] {
      passed = layout.boxes.values().filter(box => box.x + box_width == exit.x)
      expect passed.all(box => (box.y - exit.y).abs() > box_height / 2)
    }
  }
}
