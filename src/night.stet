// Which night it is. A night keeps the date on which it began until 06:00 the next morning, so runs
// on either side of midnight share one allowance.
import system
import time { Date }
import zone { LocalTime, Zone }

const morning_hour = 6

fn night_at(local: LocalTime) -> Date {
  if local.time.hour >= morning_hour { return local.date }
  local.date.plus_days(-1) else panic("the clock is past the year 0")
}

pub type Night {
  pub readonly date: Date,
  clock_zone: Zone?,  // none if the user named the night, so that the clock has no say
}

pub fn Night.new(named: Date?) -> Night {
  if named is some(date) { return Night { date, clock_zone: none } }
  here = zone.local(system.time_zone())
  Night { date: night_at(here.to_local(Clock.now())), clock_zone: here }
}

pub fn Night.has_ended(self) -> Bool {
  @clock_zone is some(here) and night_at(here.to_local(Clock.now())) != @date
}

test "a night lasts until six in the morning" {
  (clock, night) = each(
    ("2027-01-07T06:00:00", "2027-01-07"),
    ("2027-01-07T23:59:59", "2027-01-07"),
    ("2027-01-08T05:59:59", "2027-01-07"),
    ("2027-01-01T00:00:00", "2026-12-31"),
  )
  expect LocalTime.read(clock).map(local => "{night_at(local)}") == night
}
