import ./samples { launch, voucher }

test "a passenger reviews a flight in its week, and prefers an animal" {
  in_cow = Voucher { ..voucher(80), status: :flown(launch(:cow)) }
  expect review(in_cow, 12) == :delighted
  expect review(in_cow, 13) is none and review(in_cow, 24) is none
  expect review(Voucher { ..voucher(80), status: :flown(launch(:humbug)) }, 12) == :plain
}

test "a passenger who's still waiting complains every six months" {
  var complaints = List<Int>()
  for week in 3..60 {
    if review(voucher(80, sold_on: 3), week) == :still_waiting { complaints.push(week) }
  }

  expect complaints == [27, 51]
}

test "a refund earns a single one-star review" {
  refunded = Voucher { ..voucher(80), status: :expired(30) }
  expect review(refunded, 30)?.stars == 1
  expect review(refunded, 31) is none
}

expect rating_after(4.0, []) == 4.0
expect rating_after(4.0, List.filled(160, Review.refunded)) == 2.5
