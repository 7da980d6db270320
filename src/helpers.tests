import time { Date }

// A day of the month in which the tests' voyages take place.
pub fn january(day: Int) -> Date { Date.of(2027, 1, day) else panic("January has no such day") }
