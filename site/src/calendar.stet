// Which day it is where the player lives.
import locale
import time { Date }
import ./day { first_day }

pub var today = read_date()

// The open dune stays open past midnight, and the new day is only offered.
task follow_clock {
  loop {
    await sleep(20s)
    @today = read_date()
  }
}

// A clock that's set far back still gets a dune.
fn read_date() -> Date {
  max(locale.local_date(Clock.now()) else first_day, first_day)
}
