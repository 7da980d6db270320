// How many bytes can be copied by each of the coming mornings.
import time { Date, DayNumber }
import ./catalog { Allowances }
import ./ledger { Ledger }

pub type Budget {
  // totals[n] is what the first n nights have left of their allowances, counting from tonight.
  pub readonly totals: List<Int>,
}
  claim @totals.size > 0

// Adds up the nights before `last_day`. It stops once there's `enough` for everything, since a
// bundle may be useful for centuries.
pub fn Budget.new(
  allowances: Allowances,
  ledger: Ledger,
  tonight: Date,
  last_day: Date,
  enough: Size,
) -> Budget {
  claim result.totals[0] == 0
  claim every n in 1..result.totals.size {
    day = tonight.day_number() + n - 1
    day < last_day.day_number()
      and result.totals[n] == result.totals[n - 1] + left_on_day(allowances, ledger, day)
  }

  var totals: List<Int> = [0], total = 0
  for day in tonight.day_number()..last_day.day_number() {
    if total >= enough { break }
    total += left_on_day(allowances, ledger, day)
    totals.push(total)
  }

  Budget { totals }
}

fn left_on_day(allowances: Allowances, ledger: Ledger, day: DayNumber) -> Size {
  night = Date.from_day_number(day)
  ledger.left_on(night, allowances.on(night))
}

// The bytes that can be copied in this many nights.
pub fn Budget.room(self, nights: Size) -> Int { @totals[min(nights, @totals.size - 1)] }

// The fewest nights in which this many bytes can be copied. They have to fit in the budget.
pub fn Budget.nights_for(self, bytes: Int) -> Size {
  @totals.partition_point(total => total < bytes)
}
