// The date where the reader is.
import locale
import time { Date }

pub var date = read_clock()

fn read_clock() -> Date { locale.local_date(Clock.now()) else panic("a device knows its own zone") }

pub fn catch_up() { @date = read_clock() }

// One long sleep until midnight would miss a closed lid, or a change of time zone.
task follow_clock {
  loop {
    await sleep(30s)
    catch_up()
  }
}
