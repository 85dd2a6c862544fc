pub type Hours = Decimal(2)

// The upper limit keeps every total far from overflow, and no single skill comes near it.
pub type SkillHours = Hours where 0 < it <= 10_000, "Give a number of hours above 0, up to 10,000."

// Writes hours without the zeros that a Decimal pads them with, as in "1.5 h".
pub fn show_hours(hours: Hours) -> Text {
  digits = "{hours}"
  "{digits.strip_suffix(".00") else digits.strip_suffix("0") else digits} h"
}

expect show_hours(0) == "0 h"
expect show_hours(100) == "100 h"
expect show_hours(1.5) == "1.5 h"
expect show_hours(0.25) == "0.25 h"
