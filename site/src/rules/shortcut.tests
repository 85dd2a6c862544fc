import random
import ./fixtures { Sketch, bakery, graph_of, log, map_of, modeled_left, skill, slow_or_quick }

test "a dearer branch is shorter if something else needs it anyway" {
  var map = SkillMap("bakery", "Baking", graph: bakery())
  map.add_goal("pizza")
  expect find_shortcut(map).offer is none
  map.add_goal("loaf")
  branch = Branch { skill: "dough", need: 0, option: "starter" }
  expect find_shortcut(map).offer == Shortcut { branches: [branch], hours_saved: 2 }
}

test "two forks change together when neither change would pay by itself" {
  graph =
    graph_of([skill("a", 3), skill("b", 3), skill("both", 5), skill("goal", 1, "a|both b|both")])
  var map = SkillMap("map", "Map", graph: graph)
  map.add_goal("goal")
  shortcut = find_shortcut(map).offer else panic("there's a shortcut")
  expect shortcut.hours_saved == 1 and shortcut.branches.size == 2
}

// A plain model, which tries every set of skills, and keeps the cheapest one that would do.
fn fewest_hours(map: SkillMap) -> Hours {
  var fewest = map.plan().hours
  for bits in 0..1 << map.graph.skills.size {
    var learned = List<Skill>(), had = copy map.known
    for at, each_skill in map.graph.skills {
      if (bits >> at) & 1 == 1 and had.add(each_skill.id) { learned.push(each_skill) }
    }

    are_needs_met = learned.all(it => it.needs.all(need => need.options.any(id => had.has(id))))
    if are_needs_met and map.goal_ids().all(id => had.has(id)) {
      fewest = min(fewest, learned.sum(it => modeled_left(map, it)))
    }
  }

  fewest
}

type SmallMap = List<Sketch> where 5 <= it.size <= 9

test "on a small map, the shortcut is the shortest plan that there is" (sketches: SmallMap) {
  map = map_of(sketches)
  spare = map.plan().hours - fewest_hours(map)
  expect find_shortcut(map).offer?.hours_saved == if spare > 0 { some(spare) } else { none }
}

// Taking it saves just what it says, and every branch that it switches is one that the plan takes.
fn expect_honest(shortcut: Shortcut, map: SkillMap) {
  var after = copy map
  after.choose(shortcut.branches)
  expect shortcut.hours_saved > 0 and shortcut.hours_saved == map.plan().hours - after.plan().hours
  for branch in shortcut.branches {
    expect after.plan().has(branch.skill)
    expect after.takes(branch) and not map.takes(branch)
  }
}

test "wherever the search is cut short, an offer is honest" (sketches: SmallMap, seed: u32) {
  set_time_limit(120s)
  for map in [map_of(sketches), tangle(seed)] {
    for tries in 0..16 {
      if find_shortcut(map, tries: tries).offer is some(shortcut) { expect_honest(shortcut, map) }
    }
  }
}

// The search goes by way of the detour first. It would do better to go direct, as the plan does,
// and take the bargain, but it has to try every way through the even forks before it finds that
// out.
fn maze(even_forks: Int) -> SkillMap {
  var skills: List<Skill> = [
    skill("left", 1),
    skill("right", 1),
    skill("detour", 1, "left|right"),
    skill("direct", 1),
    skill("dear", 100, "direct"),
    skill("fair", 50, "direct"),
    skill("bargain", 10, "direct"),
  ]

  var needs = ""
  for n in 0..even_forks {
    skills.extend([skill("a{n}", 1), skill("b{n}", 1)])
    needs.add("a{n}|b{n} ")
  }

  skills.push(skill("goal", 1, "{needs} fair|bargain|dear detour|direct"))
  var map = SkillMap("maze", "Maze", graph: graph_of(skills))
  map.add_goal("goal")
  map.choose([
    Branch { skill: "detour", need: 0, option: "right" },
    Branch { skill: "goal", need: even_forks, option: "dear" },
    Branch { skill: "goal", need: even_forks + 1, option: "direct" },
  ])

  map
}

test "at its limit of tries, the search still offers the best switch, and its saving is exact" {
  expect find_shortcut(maze(3)).offer?.hours_saved == 90
  shortcut = find_shortcut(maze(40)).offer else panic("the bargain is a shortcut")
  expect shortcut.hours_saved == 90
  expect_honest(shortcut, maze(40))
}

test "a branch's price is what picking it does to the total" (sketches: SmallMap) {
  map = map_of(sketches)
  for step in map.plan().steps {
    for at, need in step.needs {
      for option in need.options {
        branch = Branch { skill: step.id, need: at, option }
        var after = copy map
        after.choose([branch])
        expect extra_hours(map, branch) == after.plan().hours - map.plan().hours
      }
    }
  }
}

// A plain model, which works out the whole plan afresh for each branch of each fork.
fn most_saved_by_one_switch(map: SkillMap) -> Hours {
  var fewest = map.plan().hours
  for forked in map.graph.skills {
    for at, need in forked.needs {
      for option in need.options {
        var after = copy map
        after.choose([Branch { skill: forked.id, need: at, option }])
        fewest = min(fewest, after.plan().hours)
      }
    }
  }

  map.plan().hours - fewest
}

// A map whose plan has more forks than a sketch's, with branches that overlap.
fn tangle(seed: u32) -> SkillMap {
  var dice = random.new(seed), skills: List<Skill> = [skill("s0", 1)]
  for at in 1..24 {
    needs = List.filled_by(dice.below(4), _ => {
      List.filled_by(1 + dice.below(3), _ => "s{dice.below(at)}").join("|")
    })

    skills.push(skill("s{at}", Hours.units(50 + 50 * dice.below(20)), needs.join(" ")))
  }

  var map = SkillMap("tangle", "Tangle", graph: graph_of(skills))
  for _ in 0..2 { map.set_known("s{dice.below(24)}", true) }
  for at in [23, 22, dice.below(24)] { map.add_goal("s{at}") }
  for _ in 0..dice.below(12) { log(edit map, "s{dice.below(24)}", 3) }
  map
}

test "wherever the search is cut short, no single switch saves more than the offer" (
  sketches: SmallMap,
  seed: u32,
) {
  set_time_limit(120s)
  for map in [map_of(sketches), tangle(seed)] {
    least = most_saved_by_one_switch(map)
    for tries in [0, 1, 3, 8, 20] {
      offer = find_shortcut(map, tries: tries).offer
      expect (offer?.hours_saved else 0) >= least
      if offer is some(shortcut) { expect_honest(shortcut, map) }
    }
  }
}

test "a search that misses the shortest plan says that it was cut short" (sketches: SmallMap) {
  map = map_of(sketches)
  spare = map.plan().hours - fewest_hours(map)
  for tries in 0..16 {
    search = find_shortcut(map, tries: tries)
    expect search.is_cut_short or (search.offer?.hours_saved else 0) == spare
  }

  expect not find_shortcut(map).is_cut_short
}

test "a search that ends on its very last try wasn't cut short" {
  // It takes one try to come to the fork, and one for each branch.
  map = slow_or_quick(even_forks: 0)
  expect find_shortcut(map, tries: 2).is_cut_short and not find_shortcut(map, tries: 3).is_cut_short
}

test "a slow branch is kept once little enough is left of it, even by a search that's cut short" {
  tries = each(0, 100)
  var map = slow_or_quick(even_forks: 0)
  for _ in 0..2 { log(edit map, "Slow", 24) }
  expect find_shortcut(map, tries: tries).offer?.hours_saved == 1
  log(edit map, "Slow", 1.25)
  expect find_shortcut(map, tries: tries).offer is none
  map.choose([Branch { skill: "Goal", need: 0, option: "Quick" }])
  expect find_shortcut(map, tries: tries).offer?.hours_saved == 0.25
}
