import ./fixtures { bakery, ids, set_of }

fn route(goal: Str, known: Str = "") -> Text { ids(route_to(bakery(), set_of(known), goal)) }

test "a route takes every plain prerequisite, and only the chosen branch of a fork" {
  expect route("pizza") == "weigh yeast knife sauce dough pizza"
}

test "a known skill takes away what was needed only for it" {
  expect route("pizza", known: "sauce") == "weigh yeast dough pizza"
  expect route("loaf", known: "dough") == "weigh starter loaf"
}

test "a known alternative meets a fork, whichever branch was chosen" {
  expect route("dough", known: "starter") == "dough"
}

test "there's nothing to learn for a goal that's known or missing" {
  expect route("pizza", known: "pizza") == ""
  expect route("cake") == ""
}
