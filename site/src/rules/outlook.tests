import ./shop { Offer }

test "the cow flies on July's settled mornings, and on a few of the others" {
  by_hand = 0.62 + 0.20 * 0.9 * 3.0 / 10.0 + 0.18 * 0.15 / 14.0
  expect (chance_of_flying(:cow, :july) - by_hand).abs() < 0.0001
}

test "a second balloon adds seats, and more with its own pilot" {
  alone = seats_a_weekend([:cow], 1, :may)
  expect alone
    < seats_a_weekend([:cow, :humbug], 1, :may)
    < seats_a_weekend([:cow, :humbug], 2, :may)
}

test "with a pilot each, a whole herd has the seats of all its balloons" {
  month = each(Month.all)
  singly = Balloon.all.sum(balloon => seats_a_weekend([balloon], 1, month))
  expect (seats_a_weekend(Balloon.all, 8, month) - singly).abs() < 1e-9
}

test "a balloon's flyable mornings are within two points of what the years really bring" {
  var mornings = List<weather.Morning>()
  for seed in 0..200 {
    mornings += weather.almanac(seed)[48..96].flat_map(it => it.mornings)
  }

  for balloon in Balloon.all {
    flyable = mornings.count(it => it.wind <= balloon.wind_limit and not it.is_wet)
    expected = Month.all.sum(month => chance_of_flying(balloon, month)) / 12.0
    expect (F64(flyable) / F64(mornings.size) - expected).abs() < 0.02
  }
}

test "the opening outlook gives away nothing about the weather to come" (seed: Int) {
  expect look_ahead(Game(seed)) == look_ahead(Game(1))
}

test "with no pilot there are no seats, and everyone who's waiting is at risk" {
  var company = Game(1)
  expect look_ahead(company).at_risk == 0
  company.play(:dismiss)
  company.play(:set_offer(Offer { is_on_sale: false }))
  ahead = look_ahead(company)
  expect (ahead.seats, ahead.at_risk, ahead.backlog.size) == (0, 16, 124)
  expect ahead.backlog[43..49] == [16, 12, 8, 4, 0, 0]
}

test "over many years, a busy cow flies about as many as the outlook said" {
  var flown = 0
  for seed in 0..20 {
    var company = Game(seed)
    company.play(:set_offer(Offer { price: 120 }))
    for _ in 0..=48 { company.play(:fly) }
    flown += company.book.tally().flown
  }

  expect 0.9 < F64(flown) / F64(20 * look_ahead(Game(0)).seats) < 1.1
}

test "one cow can't keep up with sales at £200, but can at £340" {
  var company = Game(1)
  expect look_ahead(company).at_risk_later > 500
  company.play(:set_offer(Offer { price: 340 }))
  expect look_ahead(company).at_risk_later == 0
}
