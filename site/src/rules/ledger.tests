import ./samples { launch, ledger_of, voucher }

test "the cow takes eight passengers in the cool, and five in the heat" {
  var ledger = ledger_of(List.filled(20, voucher(80)))
  expect ledger.board(launch(:cow, temperature: 10)) == [0, 1, 2, 3, 4, 5, 6, 7]
  expect ledger.board(launch(:cow, temperature: 25)) == [8, 9, 10, 11, 12]
  expect ledger.tally() == Tally { waiting: 7, flown: 13, refunded: 0 }
}

test "a voucher is refunded once, in the week that it expires" {
  var ledger = ledger_of([voucher(80, expires_on: 30), voucher(80, expires_on: 20)])
  expect ledger.refund_expiring(19).is_empty()
  expect ledger.refund_expiring(20) == [1]
  expect ledger.refund_expiring(21).is_empty()
  expect ledger.vouchers.map(it => it.status) == [:waiting, :expired(20)]
}

test "a flown voucher isn't refunded, and a refunded one doesn't fly" {
  var ledger = ledger_of(List.filled(5, voucher(100)))
  expect ledger.board(launch(:duck)).size == 4
  expect ledger.refund_expiring(99) == [4]
  expect ledger.board(launch(:cow)).is_empty()
  expect ledger.tally() == Tally { waiting: 0, flown: 4, refunded: 1 }
}
