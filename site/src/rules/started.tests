import ../samples/cooking { cooking }
import ./fixtures { Sketch, ids, log, map_of }
import ./plan { Plan }
import ./skill_map { SkillMap }

// Cooking's order, once each of `started` has an entry.
fn order(started: Str, known: [Str] = []) -> Text {
  var map = cooking()
  for id in known { map.set_known(id, true) }
  for id in started.words() { log(edit map, id, 1) }
  ids(map.plan().steps)
}

const to_ramen = "heat stock pressure knead broth pasta chashu noodles ramen"
const to_lasagne = "saute braise tomato ragu lasagne"

test "nothing moves for practice on a skill that's known or outside the plan" {
  expect order(each("", "knife", "dashi pizza")) == "{to_ramen} {to_lasagne}"
}

test "started steps come first, in the order that they had" {
  expect order(each("knead stock", "stock knead")).starts_with("stock knead heat pressure broth")
  expect order("pasta knead").starts_with("knead pasta heat stock pressure broth")
}

test "a started step comes straight after the last step that it waits for" {
  expect order("pasta").starts_with("heat stock pressure knead pasta broth")
  expect order("broth").starts_with("heat stock broth pressure knead pasta")
  expect order("ramen") == "{to_ramen} {to_lasagne}"
}

test "a started step doesn't wait for a need that's met, or for a branch that wasn't chosen" {
  expect order("pressure", known: ["heat"]).starts_with("pressure stock knead")
  expect order("broth", known: ["dashi"]).starts_with("broth heat")

  var map = cooking()
  map.add_goal("dashi")
  map.move_goal("dashi", "ramen")
  for id in ["dashi", "broth"] { log(edit map, id, 1) }
  expect ids(map.plan().steps).starts_with("dashi heat stock broth pressure")
}

test "a started step that has to wait keeps later ones behind it" {
  expect order("knead pressure").starts_with("heat pressure knead stock broth")
}

test "a started step for a later goal comes first in that goal's turn, and no sooner" {
  expect order("tomato", known: ["saute"]) == "{to_ramen} tomato braise ragu lasagne"
  expect order("tomato") == "{to_ramen} saute tomato braise ragu lasagne"
}

// Whether each step's needs are met in time, and each goal waits for no later one's step.
fn can_be_followed(steps: [Skill], map: SkillMap) -> Bool {
  goals = map.goal_ids()
  for at, step in steps {
    for need in step.needs {
      if not need.is_met(map.known) and not has_skill(steps[..at], need.chosen) { return false }
    }

    turn = goals.find(step.id) else continue
    so_far = Plan(map.graph, map.known, goals[..turn + 1])
    if not steps[..at].all(earlier => so_far.has(earlier.id)) { return false }
  }

  true
}

// A plain model, which takes the next started step whenever the order could still keep the rules.
fn modeled_order(map: SkillMap) -> List<Skill> {
  unpracticed = Plan(map.graph, map.known, map.goal_ids()).steps
  practiced = map.practice.values().map(entry => entry.skill)
  var started = unpracticed.filter(step => practiced.has(step.id))
  var others = unpracticed.filter(step => not practiced.has(step.id))
  var taken = List<Skill>()
  while started.first() is some(next) {
    rest = unpracticed.filter(step => step != next and not taken.has(step))
    is_allowed = can_be_followed(taken + [next] + rest, map)
    taken.push(if is_allowed { started.remove(0) } else { others.remove(0) })
  }

  taken + others
}

type SmallMap = List<Sketch> where 4 <= it.size <= 14

test "the order matches a plain model" (sketches: SmallMap) {
  set_time_limit(120s)
  map = map_of(sketches)
  expect map.plan().steps == modeled_order(map)
}

test "so does Cooking's, with any two steps started and either goal first" {
  set_time_limit(120s)
  var map = cooking()
  map.move_goal(each("ramen", "lasagne"), none)
  steps = map.plan().steps
  for at, first in steps {
    for second in steps[at..] {
      var practiced = copy map
      for step in [first, second] { log(edit practiced, step.id, 1) }
      expect practiced.plan().steps == modeled_order(practiced)
    }
  }
}
