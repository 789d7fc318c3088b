test "every week has its own Saturday and Sunday" (seed: Int) {
  weeks = almanac(seed)
  expect weeks.size == 136
  for week, weather in weeks {
    expect weather.mornings.map(it => (it.week, it.day)) == [(week, :saturday), (week, :sunday)]
  }
}

test "a seed always brings the same weather, and another seed doesn't" {
  expect almanac(1) == almanac(1)
  expect almanac(1) != almanac(2)
}

fn calm_mornings(month: Month) -> Int {
  var count = 0
  for seed in 0..30 {
    mornings = almanac(seed).flat_map(it => it.mornings)
    count += mornings.count(it => month_of(it.week) == month and it.wind <= 7 and not it.is_wet)
  }

  count
}

test "summer has far more calm mornings than winter" {
  expect calm_mornings(:july) > 4 * calm_mornings(:january)
}

test "each morning keeps to its month, and to the spell that's forecast as certain" (seed: Int) {
  for weather in almanac(seed) {
    for morning in weather.mornings {
      usual = climate(month_of(morning.week))
      expect weather.spell.least_wind <= morning.wind - usual.extra_wind <= weather.spell.most_wind
      expect (morning.temperature - usual.temperature).abs() <= 4
      expect not (weather.spell is :settled and morning.is_wet)
    }
  }
}

test "the forecast is right about the coming weekend, and stops at closing" (seed: Int) {
  weeks = almanac(seed)
  coming = forecast(weeks, 20)
  expect coming.map(it => it.is_certain) == [true, false, false, false]
  expect coming[0].spell == weeks[20].spell and coming[3].spell == weeks[23].rumor
  expect forecast(weeks, closing_week).size == 1
  expect forecast(weeks, closing_week + 1).is_empty()
}
