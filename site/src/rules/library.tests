import ../samples/coding { coding }
import ../samples/cooking { cooking }
import ../samples/sewing { sewing }

test "the samples are saved and read back whole" {
  library = Library([cooking(), coding(), sewing()])
  expect library.maps.all(map => map.goals.size == 2)
  expect json.try_decode<Library>(json.encode(library)) == library
}

test "a map is replaced where it stands, and a new one goes last" {
  var library = Library([cooking(), coding()])
  library.put(SkillMap("cooking", "Baking"))
  library.put(sewing())
  expect library.maps.map(map => map.name) == ["Baking", "Coding", "Sewing"]
}

test "the last map stays, and stands in for a deleted one" {
  var library = Library([cooking(), coding()])
  library.delete("cooking")
  library.delete("coding")
  expect library.get_or_first("cooking").name == "Coding"
}

test "a name that's taken gets the first number that's free, however the others are spelled" {
  var library = Library([cooking(), SkillMap("b", "cooking  2"), SkillMap("c", "Cooking 4")])
  for id in ["d", "e"] { library.put(cooking().with_id(id)) }
  expect library.maps[3..].map(map => map.name) == ["Cooking 3", "Cooking 5"]
}
