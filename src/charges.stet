// The bytes of downloads that each mirror has been sent since its last check-in. These are kept in
// memory, so a download saves nothing and never waits for a check-in.
//
// Nothing here is told of a check-in. Each charge names the period that it's for, so the charges
// are cleared at the very moment that the store accepts a check-in or deletes the mirror.

// A panic in a method of the shared Ledger would end the server.
must only panic explicitly

import ./values { Allowance }

// The time from one of a mirror's check-ins to the next. A later period compares as greater, even
// if the mirror has been registered again and its check-ins are numbered afresh.
pub data Period { registration: Text, check_in: Int }
pub Period is Ordered

// The bandwidth that a mirror had left at the start of a period.
pub data Budget { mirror: Text, period: Period, bytes: Allowance }

data Tab { period: Period, bytes: Allowance }

// It has each mirror's tab for the latest period in which it was charged.
pub type Ledger { tabs: Map<Text, Tab> = Map() }

pub locked port Charges = Ledger { charged, charge }

pub fn Ledger.new() -> Ledger { Ledger {} }

pub fn Ledger.charged(self, budget: Budget) -> Allowance {
  if @tabs.get(budget.mirror) is some(tab) and tab.period == budget.period { tab.bytes } else { 0 }
}

// Returns false if the bytes don't fit, or if the budget is out of date because a later period has
// been charged.
pub fn Ledger.charge(edit self, budget: Budget, bytes: Allowance) -> Bool {
  if @tabs.get(budget.mirror) is some(tab) and tab.period > budget.period { return false }
  total = @charged(budget) + bytes
  if total > budget.bytes { return false }
  @tabs[budget.mirror] = Tab { period: budget.period, bytes: total }
  true
}
