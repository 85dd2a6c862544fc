// Reads the saved maps one by one, so that damage to one of them costs no other.
import json { Json }
import ../library { Library }
import ../skill_map { SkillMap }

// A saved Library whose maps haven't been read yet.
data Written is Json { maps: List<json.RawJson>, unread: List<Text> = [], stray: json.Unknown }
  where not maps.is_empty() and stray == json.Unknown.empty()

// The stand-ins are used only if no map can be read.
pub fn read_library(text: Str, stand_ins: [SkillMap]) -> Library {
  found = read_intact(text) else salvage(text, stand_ins)
  Library(with_own_ids(found.maps), unread: found.unread)
}

// A text that would be saved again just as it is has lost nothing in being read.
fn read_intact(text: Str) -> Library? {
  library = try json.try_decode<Library>(text)
  if json.encode(library) == text { library } else { none }
}

fn salvage(text: Str, stand_ins: [SkillMap]) -> Library {
  var maps = List<SkillMap>(), unread = List<Text>()
  if json.try_decode<Written>(text) is some(written) {
    unread = written.unread
    for raw in written.maps {
      if SkillMap.from_saved(raw.text()) is some((map, is_whole)) {
        maps.push(map)
        if is_whole { continue }
      }

      unread.push(raw.text())
    }
  } else {
    // There's no telling where the damage starts or ends, so all of the text is kept.
    maps = maps_within(text)
    unread.push(text)
  }

  Library(if maps.is_empty() { stand_ins } else { maps }, unread: unread)
}

// Tries each brace as the start of a map, since a lost quote upsets any count from the top.
fn maps_within(text: Str) -> List<SkillMap> {
  var maps = List<SkillMap>()
  for at, byte in text.bytes {
    if byte != '{' { continue }
    object = leading_object(text[at..]) else continue
    if SkillMap.from_saved(object) is some((map, _)) { maps.push(map) }
  }

  maps
}

// The text from an object's opening brace to the one that matches it, if it has any members.
fn leading_object(text: Str) -> Str? {
  if not text[1..].trim_start().starts_with(`"`) { return none }
  var depth = 0, is_quoted = false, is_escaped = false
  for at, byte in text.bytes {
    match byte {
      _ if is_escaped => is_escaped = false
      '\\' => is_escaped = true
      '"' => is_quoted = not is_quoted
      '{' if not is_quoted => depth += 1
      '}' if not is_quoted => depth -= 1
      else => {}
    }

    if depth == 0 { return text[..at + 1] }
  }

  none
}

// A map is opened by its id, so one that shared an earlier map's would be hidden behind it.
fn with_own_ids(maps: [SkillMap]) -> List<SkillMap> {
  var taken = Set<Text>()
  maps.map(map => {
    var id = copy map.id
    while not taken.add(id) { id.add("*") }
    map.with_id(id)
  })
}
