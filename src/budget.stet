// How many bytes can be copied by each of the coming mornings.
import time { Date, DayNumber }
import ./catalog { Allowances }
import ./kept { Kept }
import ./ledger { Ledger }

// What the nights from `first` up to `end` have left of their allowances, by their day numbers.
// Room that's kept doesn't count, here or anywhere in a budget.
pub spec fn left_between(
  allowances: Allowances,
  ledger: Ledger,
  kept: Kept,
  first: Int,
  end: Int,
) -> Int {
  range_list(first, end).sum(day => left_of(allowances, ledger, kept, day))
}

pub spec fn left_of(allowances: Allowances, ledger: Ledger, kept: Kept, day: Int) -> Int {
  claim result >= 0

  number = DayNumber.of(day) else return 0
  night = Date.from_day_number(number)
  max(allowances.on(night) - ledger.spent_on(night) - kept.on(night), 0)
}

pub type Budget {
  // totals[n] is what the first n nights have left of their allowances, counting from tonight.
  pub readonly totals: List<Int>,
}
  claim @totals.size > 0

// Adds up the nights before `last_day`. It stops once there's `enough` for everything, since a
// bundle may be useful for centuries.
pub fn Budget.new(
  allowances: Allowances,
  ledger: Ledger,
  kept: Kept,
  tonight: Date,
  last_day: Date,
  enough: Int,
) -> Budget {
  claim result.totals[0] == 0
  claim every n in 1..result.totals.size {
    day = tonight.day_number() + n - 1
    day < last_day.day_number()
      and result.totals[n] == result.totals[n - 1] + left_on_day(allowances, ledger, kept, day)
  }

  // The budget never counts on more than the nights really have left.
  claim every nights: Size {
    first = tonight.day_number()
    result.room(nights) <= left_between(allowances, ledger, kept, first, first + nights)
  }

  var totals: List<Int> = [0], total = 0
  for day in tonight.day_number()..last_day.day_number() {
    invariant every n, sum in totals {
      sum == left_between(allowances, ledger, kept, tonight.day_number(), tonight.day_number() + n)
    }

    if total >= enough { break }
    proof one_more_night(allowances, ledger, kept, tonight.day_number(), day)
    total += left_on_day(allowances, ledger, kept, day)
    totals.push(total)
  }

  Budget { totals }
}

proof fn one_more_night(allowances: Allowances, ledger: Ledger, kept: Kept, first: Int, day: Int) {
  require first <= day
  claim left_between(allowances, ledger, kept, first, day + 1)
    == left_between(allowances, ledger, kept, first, day) + left_of(allowances, ledger, kept, day)
}

fn left_on_day(allowances: Allowances, ledger: Ledger, kept: Kept, day: DayNumber) -> Size {
  claim result == left_of(allowances, ledger, kept, day)

  night = Date.from_day_number(day)
  max(ledger.left_on(night, allowances.on(night)) - kept.on(night), 0)
}

// The bytes that can be copied in this many nights.
pub fn Budget.room(self, nights: Size) -> Int { @totals[min(nights, @totals.size - 1)] }

// The fewest nights in which this many bytes can be copied. They have to fit in the budget.
pub fn Budget.nights_for(self, bytes: Int) -> Size {
  @totals.partition_point(total => total < bytes)
}
