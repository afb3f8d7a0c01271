// Which day it is where the player lives.
import locale
import time { Date }
import ./day { first_day }

// A page test can't set the page's Clock back, so it provides this port instead.
pub port LocalDate {
  now() -> Date?
}

pub data DeviceDate {}

pub DeviceDate is LocalDate {
  fn now(self) -> Date? { locale.local_date(Clock.now()) }
}

pub var today = read_date()

// The open dune stays open past midnight, and the new day is only offered.
task follow_clock {
  loop {
    await sleep(20s)
    @today = read_date()
  }
}

// A clock that's set far back still gets a dune.
fn read_date() -> Date { max(LocalDate.now() else first_day, first_day) }
