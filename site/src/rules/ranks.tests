import ./samples { ledger_of, voucher }

fn book_with(expired: Size, sold: Size) -> Ledger {
  var book = ledger_of(
    List.filled_by(sold, it => voucher(80, expires_on: if it < expired { 20 } else { 99 }))
  )
  _ = book.refund_expiring(20)
  book
}

test "a rank is earned from its least worth on, to the pound" {
  worths = [0, 74_999, 75_000, 199_999, 200_000, 399_999, 400_000, 699_999, 700_000]
  expect worths.map(it => earned_rank(it))
    == [:tethered, :tethered, :village, :village, :county, :county, :herd, :herd, :moon]
}

expect Rank.all.filter_map(it => it.next()) == [:village, :county, :herd, :moon]

test "each full 5% costs a rank, down to the lowest" {
  ranks = [0, 9, 10, 19, 20, 30, 40, 200].map(it => final_rank(:moon, book_with(it, 200)))
  expect ranks == [:moon, :moon, :herd, :herd, :county, :village, :tethered, :tethered]
}

expect broken_promises(book_with(0, 16)) is none
expect broken_promises(book_with(2, 3)) == BrokenPromises { count: 2, sold: 3, percent: 66 }
expect broken_promises(book_with(1, 101))?.percent == 0
