// The bytes of downloads that each mirror has been sent since its last check-in. These are kept in
// memory, so a download saves nothing and never waits for a check-in.
//
// Nothing here is told of a check-in. Each charge names the period that it's for, so the charges
// are cleared at the very moment that the store accepts a check-in or deletes the mirror.

// A panic in a method of the shared Ledger would end the server.
must only panic explicitly

import ./values { Allowance }

// The time from one of a mirror's check-ins to the next. A later period compares as greater, even
// if the mirror has been registered again and its check-ins are numbered afresh.
pub data Period { registration: Text, check_in: Int }
pub Period is Ordered

// The bandwidth that a mirror had left at the start of a period.
pub data Budget { mirror: Text, period: Period, bytes: Allowance }

data Tab { period: Period, bytes: Allowance }

data Charge { mirror: Text, period: Period, bytes: Allowance }

spec fn total_for(history: [Charge], mirror: Str, period: Period) -> Int {
  history.sum(it => if it.mirror == mirror and it.period == period { it.bytes } else { 0 })
}

// It has each mirror's tab for the latest period in which it was charged. `history` is every charge
// that it has accepted, which only the proofs keep.
pub type Ledger { tabs: Map<Text, Tab> = Map(), history: ProofOnly<List<Charge>> = proof_only([]) }
  claim every mirror, tab in @tabs { tab.bytes == total_for(@history, mirror, tab.period) }
  claim every it in @history {
    @tabs.get(it.mirror) is some(tab) and it.period <= tab.period
  }

spec fn Ledger.is_past(self, budget: Budget) -> Bool {
  @tabs.get(budget.mirror) is some(tab) and tab.period > budget.period
}

pub locked port Charges = Ledger { charged, charge }

pub fn Ledger.new() -> Ledger { Ledger {} }

pub fn Ledger.charged(self, budget: Budget) -> Allowance {
  claim if not @is_past(budget) { result == total_for(@history, budget.mirror, budget.period) }

  if @tabs.get(budget.mirror) is some(tab) and tab.period == budget.period { tab.bytes } else { 0 }
}

// Returns false if the bytes don't fit, or if the budget is out of date because a later period has
// been charged.
pub fn Ledger.charge(edit self, budget: Budget, bytes: Allowance) -> Bool {
  claim result
    == (not (old self).is_past(budget) and (old self).charged(budget) + bytes <= budget.bytes)
  claim @history
    == if result {
      old @history + [Charge { mirror: budget.mirror, period: budget.period, bytes }]
    } else {
      old @history
    }

  // In whatever order charges come, all of those for a period fit its budget.
  claim if result {
    total_for(@history, budget.mirror, budget.period) <= budget.bytes
  }

  if @tabs.get(budget.mirror) is some(tab) and tab.period > budget.period { return false }
  total = @charged(budget) + bytes
  if total > budget.bytes { return false }
  @tabs[budget.mirror] = Tab { period: budget.period, bytes: total }
  @history = proof_only(@history + [Charge { mirror: budget.mirror, period: budget.period, bytes }])
  true
}
