// SVG doesn't wrap text, so a name is fitted to its box here, by a rough measure of its width.
const line_width = 30

table width_of(letter: Char) -> Int {
  ' ' or 'i' or 'j' or 'l' or 't' => 1
  'm' or 'w' or 'A'..='Z'         => 3
  '\u{0}'..='\u{2000}'            => 2
  else                            => 4
}

// A name in one line or two. What doesn't fit in two is cut short.
pub fn wrap_label(name: Str) -> List<Text> {
  start = fitting_start(name)
  if start == name { return [name] }
  first = if name[start.size] == ' ' {
    start
  } else {
    start[..(start.find_last(' ') else start.size)]
  }

  rest = name[first.size..].trim()
  second = fitting_start(rest)
  [first, if second == rest { rest } else { "{second.trim()}…" }]
}

fn fitting_start(text: Str) -> Str {
  var width = 0, start = ""
  for letter in text.chars {
    width += width_of(letter)
    if width > line_width { break }
    start.push_char(letter)
  }

  text[..start.size]
}

expect wrap_label("Sautéing") == ["Sautéing"]
expect wrap_label("Hand-pulled noodles") == ["Hand-pulled", "noodles"]
expect wrap_label("a".repeat(40)) == ["a".repeat(15), "a".repeat(15) + "…"]
expect wrap_label("麺".repeat(9)) == ["麺".repeat(7), "麺麺"]

test "any name's first line is a start of it that fits" (words: List<Text>) {
  name = words.join(" ")
  first = wrap_label(name)[0]
  expect name.starts_with(first) and fitting_start(first) == first
}
