import json
import ../fixtures { Small, full_map, skill, toast_text, with_stray_field }
import ../skill_map { SkillMap }

const entry = `"e":{"skill":"c","date":"2027-03-03","hours":0.5}`
const entries = `"practice":{` + entry + "}"
const tea = `{"id":"c","name":"Tea","hours":3}`

// Toast with the fields that it leaves out. Its needs, its goal and its entry are each for a
// different skill, so that a message that names the wrong one is noticed.
const full_toast = toast_text(goal: "a")
  .replace(`"needs"`, `"note":"","needs"`)
  .replace(`]},"goals"`, `,` + tea + `]},"known":[],"goals"`)
  .replace(`"color":1}]`, `"color":1}],"weekly_hours":4,` + entries)

test "whichever part of a file is spoiled, the message names it and its owner" {
  (member, owner, word) = each(
    (`"id":"m"`, "The map", "id"),
    (`"name":"Toast"`, "The map", "name"),
    (`"known":[]`, "The map", "known"),
    (`"goals":[{"skill":"a","color":1}]`, "goal", "must"),
    (`"weekly_hours":4`, "The map", "1 to 168"),
    (`"id":"b"`, "Jam", "id"),
    (`"name":"Jam"`, "Skill 2", "name"),
    (`"hours":2`, "Jam", "0.01 to 10,000"),
    (`"note":""`, "Jam", "note"),
    (`"needs":[{"options":["a"],"chosen":"a"}]`, "Jam", "needs"),
    (`"options":["a"]`, "Jam", "options"),
    (`"chosen":"a"`, "Jam", "chosen"),
    (`"skill":"a"`, "goal", "skill"),
    (`"color":1`, "Bread", "1 to 6"),
    (entries[..], "The map", "practice"),
    (entry, "entry", "practice"),
    (`"skill":"c"`, "entry", "skill"),
    (`"date":"2027-03-03"`, "Tea", "date"),
    (`"hours":0.5`, "Tea", "0.01 to 24"),
  )

  name = member.cut(':').0
  values = ["null", "true", "0", "-1", "0.001", "10001", "1e99", `" "`, `"x"`, "[]", "[7]", "\{}"]
  for spoiled in values.map(value => "{name}:{value}") + ["", `"other":1`, "{member},{member}"] {
    file =
      full_toast.replace(member, spoiled).replace(",,", ",").replace("\{,", "\{").replace(",}", "}")
    if SkillMap.from_file(file) is not none { continue }
    message = explain_refusal(file)

    // In place of an entry, "other" is an id and not a field.
    is_stray = spoiled == `"other":1` and member != entry

    // A name that's given twice can still be read.
    var named = if spoiled.contains("Jam") { "Jam" } else { owner }
    if is_stray and name == `"goals"` { named = "The map" }
    expect message.lower_ascii().contains(named.lower_ascii())
    expect message.contains(if is_stray { `"other"` } else { word })
  }
}

test "each rule between the parts of a map has its own words" {
  (part, replacement, message) = each(
    (`"id":"b"`, `"id":"a"`, "Bread and Jam have the same id, and each skill must have its own."),
    (`"Jam"`, `"BREAD"`, "Two skills are named BREAD, and each must have a name of its own."),
    (`["a"]`, `["a","gone"]`, `Jam needs "gone", which isn't a skill on the map.`),
    (`["a"]`, `["a","b"]`, "Skills can't need each other in a circle, but Jam needs Jam."),
    (`"skill":"a"`, `"skill":"gone"`, `The goal "gone" isn't a skill on the map.`),
    (
      `"color":1}`,
      `"color":1},{"skill":"a","color":2}`,
      "The goal Bread must be listed only once.",
    ),
  )

  expect explain_refusal(full_toast.replace(part, replacement)) == message
}

test "a file with a bad entry is refused, with the reason" {
  hours = "A practice entry for Tea must have from 0.01 to 24 hours,"
  (part, replacement, reason) = each(
    ("0.5", "0", hours),
    ("0.5", "24.01", hours),
    ("0.5", "1.005", hours),
    ("2027-03-03", "2027-02-29", `A practice entry for Tea must have one "date", a real day`),
    (`"skill":"c"`, `"skill":"gone"`, `A practice entry is for "gone", which isn't a skill`),
    (entry, "{entry},{entry}", "each entry under an id of its own"),
  )

  file = full_toast.replace(part, replacement)
  expect SkillMap.from_file(file) is none and explain_refusal(file).contains(reason)
}

test "a file may have an entry of a whole day, on any date" {
  file = full_toast.replace("2027", each("0000", "9999")).replace("0.5", "24")
  expect SkillMap.from_file(file)?.practice.size == 1
}

test "what has no list of skills isn't a map" {
  file =
    each("", "hello", "7", "[]", `{"name":"Toast"}`, `{"name":"x","version":1}`, full_toast[..90])
  expect explain_refusal(file) == "That file isn't a map."
}

type Wiring = List<Small> where 1 <= it.size <= 8

// Each skill needs the one at its number, unless that's past the end.
test "a circle is reported only if there is one, with just its own skills" (wiring: Wiring) {
  size = wiring.size
  needed = wiring.map(number => number % (size + 2))
  skills = List.filled_by(
    size,
    at => skill("s{at}", 1, if needed[at] < size { "s{needed[at]}" } else { "" }),
  )
  file = json.fill(`{"id":"m","name":"M","graph":{"skills":?}}`, skills)
  if SkillMap.from_file(file) is not none { return }

  message = explain_refusal(file)
  places = List.filled_by(size, at => at)
  named = places.filter(at => message.contains("s{at}"))
  var ends = copy places
  for _ in 0..size { ends = ends.filter_map(at => needed.get(at)) }
  if ends.any(at => at < size) {
    expect message.contains("circle") and not named.is_empty()
    expect named.map(at => needed[at]).sorted() == named
  } else {
    expect message == "s{named[0]} needs s{needed[named[0]]}, so it must be listed after it."
  }
}

test "a file with a bad deadline is refused, naming its goal" {
  dated = full_toast.replace(`"color":1`, `"color":1,"deadline":"1999-05-09"`)
  expect SkillMap.from_file(dated)?.deadline_of("a")?.year == 1999
  file = dated.replace(`"1999-05-09"`, each(`"1999-02-29"`, `"soon"`, `""`, "19990509", "[]"))
  expect SkillMap.from_file(file) is none
  expect explain_refusal(file)
    .starts_with(`The goal Bread must have at most one "deadline", a real`)
}

test "wherever a file has a field that the page doesn't know, it's refused and told which" {
  name = each("practce", "Name", "a.b[0]", "", "maps")
  for file in with_stray_field(json.encode(full_map()), name) {
    expect SkillMap.from_file(file) is none
    expect explain_refusal(file).ends_with("has a field that the page doesn't know: \"{name}\".")
  }
}

test "a field is unknown outside its own part, and is named before any other fault" {
  file = full_toast.replace(`"color":1`, `"color":1,"note":""`).replace(`"hours":2`, `"hours":0`)
  expect explain_refusal(file) == `The goal Bread has a field that the page doesn't know: "note".`
}

test "a file may leave out what has a default, or write it as other programs do" {
  (part, replacement) = each(
    (`"note":"",`, ""),
    (`"note":""`, `"note":null`),
    (`"known":[],`, ""),
    (`"known":[]`, `"known":null`),
    (`"color":1`, `"color":1,"deadline":null`),
    (`"weekly_hours":4,`, ""),
    (`"weekly_hours":4`, `"weekly_hours":4.0`),
  )

  expect SkillMap.from_file(full_toast.replace(part, replacement)) is some(map)
    and map == SkillMap.from_file(full_toast)
}

test "a file's fields may come in any order" {
  goals = `"goals":[{"skill":"b","color":1}]`
  file = toast_text().replace(",{goals}", "").replace(`"graph"`, goals + `,"graph"`)
  expect file != toast_text()
    and SkillMap.from_file(file) is some(map)
    and map == SkillMap.from_file(toast_text())
}
