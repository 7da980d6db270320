import ./helpers { january }
import ./kept { Reservation }

// 10 bytes a night, but none on the 8th and 25 on the 9th.
const allowances = Allowances {
  nightly: 10,
  exceptions: Map.of_pairs([(january(8), 0), (january(9), 25)]),
}

test "the nights add up, and what isn't used on a past night is gone" {
  budget = Budget.new(allowances, Ledger.new(), Kept.new(), january(7), january(11), 1000)
  expect [0, 1, 2, 3, 4].map(nights => budget.room(nights)) == [0, 10, 10, 35, 45]
  expect [0, 1, 10, 11, 35, 36].map(bytes => budget.nights_for(bytes)) == [0, 1, 1, 3, 3, 4]
}

test "what a night has been charged is taken off, even if its allowance was larger then" {
  var ledger = Ledger.new()
  ledger.charge(january(7), 1, 10)
  ledger.charge(january(7), 3, 10)
  ledger.charge(january(8), 5, 10)
  expect Budget.new(allowances, ledger, Kept.new(), january(7), january(10), 1000).totals
    == [0, 6, 6, 31]
}

test "a huge allowance and a distant date don't overflow" {
  last_day = Date.of(9999, 12, 31) else panic("that's a date")
  budget = Budget.new(
    Allowances { nightly: 1 << 56 },
    Ledger.new(),
    Kept.new(),
    january(7),
    last_day,
    1 << 56,
  )
  expect budget.room(2_000_000) == 1 << 56
}

test "room that's kept is taken off its own night" {
  var kept = Kept.new()
  for (day, bytes) in [(9, 20), (7, 3), (9, 1)] {
    kept.add(Reservation { offer: 0, night: january(day), bytes })
  }

  expect Budget.new(allowances, Ledger.new(), kept, january(7), january(11), 1000).totals
    == [0, 7, 7, 11, 21]
}
