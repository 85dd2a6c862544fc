// The date where the reader is.
import locale
import time { Date }

pub var date = read_clock()

fn read_clock() -> Date {
  locale.local_date(Clock.now()) else panic("a device knows its own zone")
}

pub fn catch_up() { @date = read_clock() }

// One long sleep until midnight would miss a closed lid, or a change of time zone.
task follow_clock {
  loop {
    await sleep(30s)
    catch_up()
  }
}

// Writes the day with this number, and leaves out the year if it's this one.
pub fn show_day(number: Int) -> Text {
  day = Date.from_day_number(time.DayNumber.of(number) else return "a date after 9999")
  locale.date(day, if day.year == @date.year { :month_and_day } else { :medium })
}
