import json { Json }
import ./names { name_key }
import ./skill_map { SkillMap }

// All of a person's maps. There's always one to show.
pub type Library {
  pub readonly maps: List<SkillMap>,
  pub readonly unread: List<Text> = [],  // What was saved with them, but couldn't be read.
}
  claim not @maps.is_empty()

pub Library is Json { is_saved = true }

pub data NameTaken {}

pub fn Library.new(maps: [SkillMap], unread: [Text] = []) -> Library {
  require not maps.is_empty()

  Library { maps, unread }
}

pub fn Library.get(self, id: Str) -> read SkillMap? { @maps.first_where(map => map.id == id) }

// The first map stands in for one that has been deleted.
pub fn Library.get_or_first(self, id: Str) -> SkillMap { @get(id) else @maps[0] }

fn Library.has_namesake_of(self, map: SkillMap) -> Bool {
  claim result == any other in @maps {
    other.id != map.id and name_key(other.name) == name_key(map.name)
  }

  folded = name_key(map.name)
  @maps.any(other => other.id != map.id and name_key(other.name) == folded)
}

// The page used to let maps share a name, and those that do may keep it.
fn Library.has_clash_with(self, map: SkillMap) -> Bool {
  @get(map.id)?.name != map.name and @has_namesake_of(map)
}

fn numbered(map: SkillMap, number: Int) -> SkillMap { map.with_name("{map.name} {number}") }

fn Library.free_number_for(self, map: SkillMap) -> Int {
  claim result >= 2 and not @has_namesake_of(numbered(map, result))
  claim every lower in 2..result { @has_namesake_of(numbered(map, lower)) }

  var number = 2
  while @has_namesake_of(numbered(map, number)) { number += 1 }
  number
}

// Adds a map, or replaces the one with its id. If its name clashes, it gets a number.
pub fn Library.put(edit self, map: SkillMap) {
  spec number = old @free_number_for(map)

  claim @get_or_first(map.id) == if old @has_clash_with(map) { numbered(map, number) } else { map }
  claim @unread == old @unread
  claim @maps.filter(other => other.id != map.id) == (old @maps).filter(other => other.id != map.id)

  // Two maps share a name only if they both had it already.
  claim every one in @maps {
    every other in @maps {
      if one.id != other.id and name_key(one.name) == name_key(other.name) {
        any was in old @maps { was.id == one.id and was.name == one.name }
      }
    }
  }

  saved = if @has_clash_with(map) { numbered(map, @free_number_for(map)) } else { map }
  if @maps.find_where(other => other.id == map.id) is some(at) {
    @maps[at] = saved
  } else {
    @maps.push(saved)
  }
}

// A name that someone has just typed is refused if it clashes, since they can pick another.
pub fn Library.put_as_named(edit self, map: SkillMap) fails NameTaken {
  spec had_name = (old self).get(map.id)?.name == map.name

  claim fails == ((old self).has_namesake_of(map) and not had_name)
  claim if fails { identical(self, old self) } else { @get_or_first(map.id) == map }

  if @has_clash_with(map) { fail NameTaken {} }
  @put(map)
}

// The last map can't be deleted.
pub fn Library.delete(edit self, id: Str) {
  claim @unread == old @unread
  claim every map in old @maps { map.id == id or @maps.has(map) }
  claim every map in @maps { (old @maps).has(map) }
  claim if any map in old @maps { map.id != id } {
    every map in @maps { map.id != id }
  }

  others = @maps.filter(map => map.id != id)
  if not others.is_empty() { @maps = others }
}

// Undo covers just the maps, so it neither drops unreadable text nor brings any back.
pub fn Library.restore_maps(edit self, earlier: Library) {
  claim @maps == earlier.maps and @unread == old @unread

  @maps = earlier.maps
}

pub fn Library.discard(edit self, texts: [Text]) {
  claim @maps == old @maps
  claim every text: Text {
    @unread.has(text) == ((old @unread).has(text) and not texts.has(text))
  }

  @unread.retain(text => not texts.has(text))
}
