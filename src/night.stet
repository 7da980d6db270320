// Which night it is. A night keeps the date on which it began until 06:00 the next morning, so runs
// on either side of midnight share one allowance.
import system
import time { Date }
import zone { LocalTime }

const morning_hour = 6

fn night_at(local: LocalTime) -> Date {
  if local.time.hour >= morning_hour { return local.date }
  local.date.plus_days(-1) else panic("the clock is past the year 0")
}

pub fn by_the_clock() -> Date {
  night_at(zone.local(system.time_zone()).to_local(Clock.now()))
}

test "a night lasts until six in the morning" {
  (clock, night) = each(
    ("2027-01-07T06:00:00", "2027-01-07"),
    ("2027-01-07T23:59:59", "2027-01-07"),
    ("2027-01-08T05:59:59", "2027-01-07"),
    ("2027-01-01T00:00:00", "2026-12-31"),
  )
  expect LocalTime.read(clock).map(local => "{night_at(local)}") == night
}
