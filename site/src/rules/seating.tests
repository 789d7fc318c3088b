import ./samples { launch, voucher }

test "seats go down the queue until the lift is used up, to the last kilogram" {
  queue = [voucher(80), voucher(70), voucher(50), voucher(40)]
  expect choose_seats(queue, 12, 200) == [0, 1, 2]
}

test "someone who doesn't fit is passed over for the next who does" {
  queue = [voucher(100), voucher(110), voucher(90), voucher(60)]
  expect choose_seats(queue, 12, 199) == [0, 2]
}

test "a passenger only flies on a weekend that they have free" {
  queue = [Voucher { ..voucher(80), free: [:second] }, voucher(80)]
  expect choose_seats(queue, 12, 100) == [1]
  expect choose_seats(queue, 13, 100) == [0]
}

test "a voucher is good from the weekend after its sale to the week that it expires" {
  queue = [voucher(80, sold_on: 10, expires_on: 12)]
  expect [9, 10, 11, 12, 13].map(week => choose_seats(queue, week, 100).has(0))
    == [false, false, true, true, false]
}

test "a flown or refunded voucher gets no seat" {
  flown = Voucher { ..voucher(80), status: :flown(launch(:cow)) }
  refunded = Voucher { ..voucher(80), status: :expired(5) }
  expect choose_seats([flown, refunded, voucher(80)], 12, 900) == [2]
}

expect choose_seats([], 12, 500).is_empty()
expect choose_seats([voucher(40)], 12, 0).is_empty()
