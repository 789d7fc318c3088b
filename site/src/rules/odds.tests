test "the cow flies on July's settled mornings, and on a few of the others" {
  by_hand = 0.62 + 0.20 * 0.9 * 3.0 / 10.0 + 0.18 * 0.15 / 14.0
  expect (chance_of_flying(:cow, :july) - by_hand).abs() < 0.0001
}

test "a second balloon adds seats, and more with its own pilot" {
  alone = seats_a_weekend([:cow], 1, :may)
  expect alone
    < seats_a_weekend([:cow, :humbug], 1, :may)
    < seats_a_weekend([:cow, :humbug], 2, :may)
}

test "with a pilot each, a whole herd has the seats of all its balloons" {
  month = each(Month.all)
  singly = Balloon.all.sum(balloon => seats_a_weekend([balloon], 1, month))
  expect (seats_a_weekend(Balloon.all, 8, month) - singly).abs() < 1e-9
}

test "a balloon's flyable mornings are within two points of what the years really bring" {
  var mornings = List<weather.Morning>()
  for seed in 0..200 {
    mornings += weather.almanac(seed)[48..96].flat_map(it => it.mornings)
  }

  for balloon in Balloon.all {
    flyable = mornings.count(it => it.wind <= balloon.wind_limit and not it.is_wet)
    expected = Month.all.sum(month => chance_of_flying(balloon, month)) / 12.0
    expect (F64(flyable) / F64(mornings.size) - expected).abs() < 0.02
  }
}

test "a weekend's likely seats are a whole number of parts" {
  seats = seats_a_weekend([each(Balloon.all)], 1, each(Month.all))
  parts = seats * F64(parts_per_seat)
  expect (parts - parts.round()).abs() < 0.00001
}
