// The record of how much of each night's allowance has been used.
import json { Json }
import time { Date }

pub type Ledger {
  // The bytes charged to each night. Past nights are kept, since a ship's clock can go back.
  pub readonly spent: Map<Date, Size> = Map(),
}
  // A charge is never refunded.
  claim every method {
    every night: Date { @spent_on(night) >= (old self).spent_on(night) }
  }

pub Ledger is Json

pub fn Ledger.new() -> Ledger { Ledger {} }

// What counts as spent on a night whose real total was lost. It's the largest Size, so no allowance
// has anything left over, and no real night reaches it. Ships have it on disk, so it can't change.
const lost_night_total: Size = 1 << 56

// The night on which the ship finds that it has lost its state has nothing left.
pub fn Ledger.mark_lost(edit self, night: Date) {
  claim every allowance: Size { @left_on(night, allowance) == 0 }

  @spent[night] = lost_night_total
}

pub fn Ledger.was_lost_on(self, night: Date) -> Bool { @spent_on(night) == lost_night_total }

pub fn Ledger.spent_on(self, night: Date) -> Size { @spent.get(night) else 0 }

// Nothing is left if the allowance has been cut to less than was already spent.
pub fn Ledger.left_on(self, night: Date, allowance: Size) -> Size {
  max(allowance - @spent_on(night), 0)
}

pub fn Ledger.charge(edit self, night: Date, size: Size, allowance: Size) {
  proved require @spent_on(night) + size <= allowance
  claim @spent_on(night) == (old self).spent_on(night) + size
  claim every other: Date {
    other == night or @spent_on(other) == (old self).spent_on(other)
  }

  @spent[night] = @spent_on(night) + size
}
