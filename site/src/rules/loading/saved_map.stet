// Turns text into a map. The files of this folder fit together like this:
//
// - A file that's imported goes to SkillMap.from_file. If that refuses it, refusal.stet says why.
// - The browser's saved text goes to salvage.stet, which splits it into maps, gives each to
//   SkillMap.from_saved, and keeps the text of whatever that couldn't read whole.
// - Both functions first read a SavedMap, which fails if the text is damaged, or if fields.stet
//   finds a field that the page doesn't know.
// - A SavedMap may still have a goal that isn't on it, or a blank or repeated name, since the page
//   used to accept those. A file like that is refused, and a saved map is mended.
//
// This is a part of skill_map.stet, since only that module may build a SkillMap field by field.
part of skill_map

pub SkillMap is Json

// A map as it's saved or exported. fields.stet lists its fields, and those of its parts.
pub type SavedMap {
  id: Text,
  name: Text,
  graph: SkillGraph,
  known: Set<SkillId> = Set(),
  goals: List<Goal> = [],
  weekly_hours: WeeklyHours = 4,
  practice: Map<EntryId, Entry> = Map(),
}
  // allow(slow-guard): A person has a handful of goals.
  claim every later in 0..@goals.size {
    every earlier in 0..later { @goals[earlier].skill != @goals[later].skill }
  }
  claim every _, entry in @practice { has_skill(@graph.skills, entry.skill) }

pub SavedMap is Json

// StandIn is Stet's way to say that a SkillMap's JSON is that of its SavedMap.
pub SkillMap is StandIn {
  fn stand_in(self) -> SavedMap { @saved() }

  // This runs when a whole Library is decoded at once, and can't report what mending lost. So
  // salvage.stet uses such a Library only if it would be saved again as the same text.
  fn from_stand_in(take saved: SavedMap) -> SkillMap? { saved.mended() }
}

fn SkillMap.saved(self) -> SavedMap {
  SavedMap {
    id: @id,
    name: @name,
    graph: @graph,
    known: @known,
    goals: @goals,
    weekly_hours: @weekly_hours,
    practice: @practice,
  }
}

fn SavedMap.read(text: Str) -> SavedMap? {
  saved = try json.try_decode<SavedMap>(text)
  if has_only_known_fields(text) { saved } else { none }
}

spec fn SavedMap.is_sound(self) -> Bool {
  not is_blank(@name)
    and have_own_names(@graph.skills)
    and every goal in @goals { has_skill(@graph.skills, goal.skill) }
}

fn SavedMap.mended(self) -> SkillMap {
  claim result.id == @id and result.known == @known and result.weekly_hours == @weekly_hours
  claim result.practice == @practice
  claim result.goals == @goals.filter(goal => has_skill(@graph.skills, goal.skill))
  claim differ_only_in_names(@graph.skills, result.graph.skills)
  claim (result.saved() == self) == @is_sound()

  SkillMap {
    ..SkillMap(@id, MapName.of(@name) else "Unnamed map", graph: @graph),
    known: @known,
    goals: @goals.filter(goal => has_skill(@graph.skills, goal.skill)),
    weekly_hours: @weekly_hours,
    practice: @practice,
  }
}

pub proof fn mending_leaves_a_good_map_alone(map: SkillMap) {
  claim if map.saved().mended() returns read_back { read_back == map }
}

// Reads an exported map. One that would need mending is refused, since its file can be put right.
pub fn SkillMap.from_file(text: Str) -> SkillMap? {
  spec found = json.try_decode<SavedMap>(text)

  claim (result is not none)
    == (found is some(written) and written.is_sound() and has_only_known_fields(text))
  claim if result is some(accepted) { accepted.saved() == found }

  saved = try SavedMap.read(text)
  map = saved.mended()
  if map.saved() == saved { map } else { none }
}

// Dropping a goal is the only way in which mending loses something, since a bad name is replaced.
pub data MendedMap { map: SkillMap, has_lost_goals: Bool }

// Reads a saved map, and mends it if it needs that. Returns none if it's damaged.
pub fn SkillMap.from_saved(text: Str) -> MendedMap? {
  spec found = json.try_decode<SavedMap>(text)

  claim (result is not none) == (found is not none and has_only_known_fields(text))
  claim if result is some(mended) and found is some(written) {
    mended.map == written.mended() and mended.has_lost_goals == (mended.map.goals != written.goals)
  }

  saved = try SavedMap.read(text)
  map = saved.mended()
  MendedMap { map, has_lost_goals: map.goals != saved.goals }
}
