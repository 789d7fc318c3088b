import ./samples { ledger_of, voucher }

fn book_with(expired: Size, sold: Size) -> Ledger {
  var book = ledger_of(
    List.filled_by(sold, it => voucher(80, expires_on: if it < expired { 20 } else { 99 }))
  )
  _ = book.refund_expiring(20)
  book
}

test "each full 5% costs a rank, down to the lowest" {
  ranks = [0, 9, 10, 19, 20, 30, 40, 200].map(it => final_rank(:moon, book_with(it, 200)))
  expect ranks == [:moon, :moon, :herd, :herd, :county, :village, :tethered, :tethered]
}

expect broken_promises(book_with(0, 16)) is none
expect broken_promises(book_with(2, 3)) == BrokenPromises { count: 2, sold: 3, percent: 66 }
expect broken_promises(book_with(1, 101))?.percent == 0
