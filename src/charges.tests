fn budget(mirror: Str, check_in: Int, registration: Str = "") -> Budget {
  Budget { mirror, period: Period { registration, check_in }, bytes: 100 }
}

test "a mirror can be charged all that it has left, and no more" {
  var ledger = Ledger()
  expect ledger.charge(budget("m", 1), 60) and not ledger.charge(budget("m", 1), 41)
  expect ledger.charge(budget("m", 1), 40) and ledger.charged(budget("m", 1)) == 100
  expect ledger.charged(budget("other", 1)) == 0
}

test "a new period starts at 0, and a late charge for an old one can't clear it" {
  earlier = budget("m", 9)
  later = each(budget("m", 10), budget("m", 1, registration: "01"))
  var ledger = Ledger()
  expect ledger.charge(earlier, 90) and ledger.charged(later) == 0
  expect ledger.charge(later, 70)
  expect not ledger.charge(earlier, 10) and ledger.charged(later) == 70
}
