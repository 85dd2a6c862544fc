import ../samples/cooking { cooking }
import ./fixtures { Sketch, graph_of, map_of, skill }
import ./skill as skills { Skill }

fn stand_in() -> SkillMap { SkillMap("sample", "Sample") }

// Its note has all that could be taken for the edge of a map.
fn tricky(id: Str) -> SkillMap {
  graph = graph_of([Skill { ..skill("a", 1), note: `}]},{"id":"x"} \ {` }, skill("b", 2, "a")])
  SkillMap(id, "Map {id}", graph: graph)
}

test "a library reads back as it was saved" (sketches: List<Sketch>, unread: List<Text>) {
  saved = Library([map_of(sketches), tricky("1")], unread: unread)
  expect read_library(json.encode(saved), [stand_in()]) == saved
}

test "whatever becomes of any one character of a map, the others are read, and it isn't lost" {
  set_time_limit(120s)
  maps = [tricky("1"), tricky("2"), tricky("3")]
  hit = each(0..3)
  slip = each("", `"`, `\`, "\{", "}", "[", "]", ",", "1")
  var texts = maps.map(map => json.encode(map))
  sound = copy texts[hit]
  for at in 0..sound.size {
    texts[hit] = sound[..at] + slip + sound[at + 1..]
    found = read_library(`{"maps":[` + texts.join(",") + "]}", [stand_in()])
    opened = found.maps.map(map => found.get_or_first(map.id).with_id(""))
    for place, map in maps { expect place == hit or opened.has(map.with_id("")) }
    expect opened.size == 3 or (opened.size == 2 and found.unread[0].contains(texts[hit]))
    expect found.get("sample") is none
  }
}

test "wherever the text is cut off, each map that's still whole is read" {
  maps = [tricky("1"), tricky("2")]
  saved = json.encode(Library(maps))
  for size in 0..saved.size {
    left = saved[..size]
    var whole = maps.filter(map => left.contains(json.encode(map)))
    if whole.is_empty() { whole.push(stand_in()) }
    expect read_library(left, [stand_in()]) == Library(whole, unread: [left])
  }
}

test "the stand-ins are used if no map is listed" {
  expect read_library(`{"maps":[]}`, [stand_in()]).maps == [stand_in()]
}

// The last release that had no entries or deadlines exported this.
const old_cooking: Str = embed "cooking_before_practice.json"

test "a map from before there were entries is imported, and opens undamaged" {
  expect SkillMap.from_file(old_cooking) == cooking()
  expect read_library(`{"maps":[` + old_cooking + "]}", [stand_in()]) == Library([cooking()])
}
