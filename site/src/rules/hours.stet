pub type Hours = Decimal(2)

// The upper limit keeps every total far from overflow, and no single skill comes near it.
pub type SkillHours = Hours where 0 < it <= 10_000, "Give a number of hours above 0, up to 10,000."

// What one entry of practice may hold.
pub type EntryHours = Hours where 0 < it <= 24

// Writes hours without the zeros that a Decimal pads them with.
pub fn plain_number(hours: Hours) -> Text {
  digits = "{hours}"
  digits.strip_suffix(".00") else digits.strip_suffix("0") else digits
}

pub fn show_hours(hours: Hours) -> Text { "{plain_number(hours)} h" }

// Reads what someone typed, with either a point or a comma before the fraction.
pub fn read_hours(typed: Str) -> SkillHours? {
  number = typed.trim().replace(",", ".")

  // With three digits after it, the mark may have been meant to set off the thousands.
  if number.cut('.').1 is some(fraction) and fraction.size > 2 { return none }
  SkillHours.of(try Hours.read("0{number}"))
}

expect show_hours(0) == "0 h"
expect show_hours(100) == "100 h"
expect show_hours(1.5) == "1.5 h"
expect show_hours(0.25) == "0.25 h"
expect read_hours(" 1,5 ") == 1.5 and read_hours(".5") == 0.5 and read_hours("10000") == 10_000
expect ["", "0", "-2", "two", "1,000", "10001"].all(typed => read_hours(typed) is none)

test "the hours that the editor shows are read back as they were" (hours: SkillHours) {
  expect read_hours(plain_number(hours)) == hours
}
