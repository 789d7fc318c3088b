pub fn money(pounds: Int) -> Text {
  if pounds < 0 { "−£{pounds.abs().with_commas()}" } else { "£{pounds.with_commas()}" }
}

pub fn gain(pounds: Int) -> Text {
  if pounds > 0 { "+{money(pounds)}" } else { money(pounds) }
}

pub fn passengers(count: Int) -> Text { count.with_noun("passenger", "passengers") }

expect [0, 12_000, -1450].map(money) == ["£0", "£12,000", "−£1,450"]
expect [0, 5, -5].map(gain) == ["£0", "+£5", "−£5"]
