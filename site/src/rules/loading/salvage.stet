// Reads the saved maps one by one, so that damage to one of them costs no other. saved_map.stet
// says how this folder fits together.
import json { Json }
import ../library { Library }
import ../skill_map { SkillMap }

// A saved Library whose maps haven't been read yet. Decoding would skip any other field beside
// these two, and the next save would lose it. So `unknown_fields` collects those, and the `where`
// turns such a text down.
data ListedMaps is Json {
  maps: List<json.RawJson>,
  unread: List<Text> = [],
  unknown_fields: json.Unknown,
} where not maps.is_empty() and unknown_fields == json.Unknown.empty()

// The samples are used only if no map can be read.
pub fn read_library(text: Str, samples: [SkillMap]) -> Library {
  found = read_intact(text) else salvage(text, samples)
  Library(with_own_ids(found.maps), unread: found.unread)
}

// This is only for speed. `salvage` would find the same, but it goes through each map twice more,
// to split the text and to look for unknown fields. Nearly every text is one that the page
// saved itself, and one that would be saved again just as it is has lost nothing in being read.
fn read_intact(text: Str) -> Library? {
  library = try json.try_decode<Library>(text)
  if json.encode(library) == text { library } else { none }
}

fn salvage(text: Str, samples: [SkillMap]) -> Library {
  var maps = List<SkillMap>(), unread = List<Text>()
  if json.try_decode<ListedMaps>(text) is some(listed) {
    unread = listed.unread
    for raw in listed.maps {
      if SkillMap.from_saved(raw.text()) is some(mended) {
        maps.push(mended.map)
        if not mended.has_lost_goals { continue }
      }

      unread.push(raw.text())
    }
  } else {
    // There's no telling where the damage starts or ends, so all of the text is kept.
    maps = maps_within(text)
    unread.push(text)
  }

  Library(if maps.is_empty() { samples } else { maps }, unread: unread)
}

// Tries each brace as the start of a map, since a lost quote upsets any count from the top. It
// doesn't matter here if mending loses a goal, since the caller keeps all of the text anyway.
fn maps_within(text: Str) -> List<SkillMap> {
  var maps = List<SkillMap>()
  for at, byte in text.bytes {
    if byte != '{' { continue }
    object = leading_object(text[at..]) else continue
    if SkillMap.from_saved(object) is some(mended) { maps.push(mended.map) }
  }

  maps
}

// The text from an object's opening brace to the one that matches it, if it has any members.
fn leading_object(text: Str) -> Str? {
  if not text[1..].trim_start().starts_with(`"`) { return none }
  var depth = 0, is_quoted = false, is_escaped = false
  for at, byte in text.bytes {
    match byte {
      _ if is_escaped => is_escaped = false
      '\\' => is_escaped = true
      '"' => is_quoted = not is_quoted
      '{' if not is_quoted => depth += 1
      '}' if not is_quoted => depth -= 1
      else => {}
    }

    if depth == 0 { return text[..at + 1] }
  }

  none
}

// A map is opened by its id, so one that shared an earlier map's would be hidden behind it.
fn with_own_ids(maps: [SkillMap]) -> List<SkillMap> {
  var taken = Set<Text>()
  maps.map(map => {
    var id = copy map.id
    while not taken.add(id) { id.add("*") }
    map.with_id(id)
  })
}
