import ../../samples/cooking { cooking }
import ../fixtures { Sketch, full_map, graph_of, library_text, map_of, skill, with_stray_field }
import ../skill as skills { Skill }

fn sample() -> SkillMap { SkillMap("sample", "Sample") }

// Its note has all that could be taken for the edge of a map.
fn tricky(id: Str) -> SkillMap {
  graph = graph_of([Skill { ..skill("a", 1), note: `}]},{"id":"x"} \ {` }, skill("b", 2, "a")])
  SkillMap(id, "Map {id}", graph: graph)
}

test "a library reads back as it was saved" (sketches: List<Sketch>, unread: List<Text>) {
  saved = Library([map_of(sketches), tricky("1")], unread: unread)
  expect read_library(json.encode(saved), [sample()]) == saved
}

test "an intact text is read the same in both ways" (sketches: List<Sketch>, unread: List<Text>) {
  text = json.encode(Library([map_of(sketches), tricky("1")], unread: unread))
  expect read_intact(text) == salvage(text, [sample()])
}

test "whatever becomes of any one character of a map, the others are read, and it isn't lost" {
  set_time_limit(120s)
  maps = [tricky("1"), tricky("2"), tricky("3")]
  hit = each(0..3)
  slip = each("", `"`, `\`, "\{", "}", "[", "]", ",", "1")
  var texts = maps.map(map => json.encode(map))
  sound = copy texts[hit]
  for at in 0..sound.size {
    texts[hit] = sound[..at] + slip + sound[at + 1..]
    found = read_library(library_text(texts), [sample()])
    opened = found.maps.map(map => found.get_or_first(map.id).with_id(""))
    for place, map in maps { expect place == hit or opened.has(map.with_id("")) }
    expect opened.size == 3 or (opened.size == 2 and found.unread[0].contains(texts[hit]))
    expect found.get("sample") is none
  }
}

test "wherever a saved map has a field that the page doesn't know, it's damaged" {
  other = json.encode(tricky("1"))
  for damaged in with_stray_field(json.encode(full_map()), each("practce", "unread")) {
    listed = library_text([damaged, other])
    expect read_library(listed, [sample()]) == Library([tricky("1")], unread: [damaged])

    cut_off = listed[..listed.size - 1]
    expect read_library(cut_off, [sample()]) == Library([tricky("1")], unread: [cut_off])
  }
}

// The path to each value in a text, as in "/maps/0/name".
fn paths_in(node: json.Node, path: Str = "") -> List<Text> {
  match node.value() {
    :list(items) => {
      var found = List<Text>()
      for at, item in items.list() { found.append(paths_in(item, "{path}/{at}")) }
      found
    }
    :object(members) => {
      var found = List<Text>()
      for member in members { found.append(paths_in(member.value, "{path}/{member.name}")) }
      found
    }
    else => [path]
  }
}

test "whatever becomes of any one character, each part is saved again or is offered as text" {
  set_time_limit(120s)
  slip = each("", "x", "1")
  (start, map) = (`{"unread":["old"],"maps":[`, json.encode(full_map()))
  sound = start + map + "]}"
  for at in 0..sound.size {
    text = sound[..at] + slip + sound[at + 1..]
    found = read_library(text, [sample()])
    if found.unread.has(text) or found.unread.has(text[start.size..text.size - 2]) { continue }
    kept = paths_in(json.parse(json.encode(found)).root())
    for path in paths_in(json.parse(text).root()) { expect kept.has(path) }
  }
}

test "a map that's mended by dropping a goal opens, and its text is kept" {
  saved = json.encode(full_map()).replace(`"skill":"Jam"`, `"skill":"Jm"`)
  var mended = full_map()
  mended.drop_goal("Jam")
  expect read_library(library_text([saved]), [sample()]) == Library([mended], unread: [saved])
}

test "wherever the text is cut off, each map that's still whole is read" {
  maps = [tricky("1"), tricky("2")]
  saved = json.encode(Library(maps))
  for size in 0..saved.size {
    left = saved[..size]
    var whole = maps.filter(map => left.contains(json.encode(map)))
    if whole.is_empty() { whole.push(sample()) }
    expect read_library(left, [sample()]) == Library(whole, unread: [left])
  }
}

test "the samples are used if no map is listed" {
  expect read_library(`{"maps":[]}`, [sample()]).maps == [sample()]
}

// The last release that had no entries or deadlines exported this.
const old_cooking: Str = embed "../cooking_before_practice.json"

test "a map from before there were entries is imported, and opens undamaged" {
  expect SkillMap.from_file(old_cooking) == cooking()
  expect read_library(library_text([old_cooking]), [sample()]) == Library([cooking()])
}
