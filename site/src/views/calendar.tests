import test_tabs { css }
import ../pages { open_game }
import ../rules/moves { growing_herd, idle, shut_shop, terms, weekends }
import ../rules/weather { almanac }

with test_tabs

test "the calendar shows a queue that nobody flies, until it's refunded" {
  tab = open_game(idle + weekends(46))
  expect tab.texts(css(".month b")) == List<Text>.filled(11, "16") + ["8"]
  expect tab.count(css(".week .refunded")) == 2

  // The full height of 56 pixels stands for 60 passengers.
  expect tab.bounding_box(css(".chosen .waiting")).height == 8.0
  expect tab.bounding_box(css(".chosen .refunded")).height == 4.0
}

test "every wet morning is marked, and the coming year is sketched in" {
  tab = open_game(weekends(40))
  past = almanac(1)[12..52]
  expect tab.count(css(".week .rain")) == past.sum(week => week.mornings.count(it => it.is_wet))
  expect tab.count(css(".week.wet")) == past.count(week => week.mornings.any(it => it.is_wet))
  expect tab.count(css(".week .expected")) == 48
}

test "a wet spell shows above the tallest bar, on a phone too" {
  // The backlog peaks in this game's second December.
  tab = open_game(weekends(110))
  tab.resize(each(1280, 375), 800)
  week = `.year:nth-of-type(2) .month:nth-of-type(12) .week.wet:nth-of-type(3)`
  (sky, bar) = (tab.bounding_box(css(week)), tab.bounding_box(css("{week} .refunded")))
  expect tab.bounding_box(css("{week} .waiting")).height + bar.height >= 56.0
  expect bar.y - sky.y >= 12.0
}

test "a backlog of four figures is shown whole, however narrow its month" {
  tab = open_game(growing_herd + weekends(50))
  shown = tab.texts(css(".month b"))
  expect [shown[8], shown[20], shown[22], shown[23]] == ["407", "889", "1005", "1073"]
  for width in [320, 344, 375, 1040, 1280] {
    tab.resize(width, 800)
    expect not tab.overflows_horizontally(css(".month header"))
  }
}

test "the year ahead keeps waiting those who can't come" {
  // Of these eight, two are free on the coming weekend, and three of the others expire on it.
  tab = open_game(idle + weekends(46) + [:hire])
  expect tab.bounding_box(css(".chosen + .week .expected")).height == 3.0
}

test "a balloon appears once, in the month that it joins the herd" {
  tab = open_game(weekends(5) + [:buy(:duck)] + weekends(5))
  expect tab.count(css(".arrivals .emblem")) == 2
  expect tab.attribute(css(".month:nth-of-type(5) .emblem"), "aria-label") == "Puddle"
}

test "an earlier weekend can be looked at, and flying comes back to the present" {
  tab = open_game(shut_shop + weekends(6))
  expect tab.is_disabled("Later weekend")
  tab.click("1st weekend of April, year 1: 7 waiting")
  expect tab.is_visible("0 sold · 9 flown · 0 refunded · 7 waiting · −£870")
  expect tab.is_disabled("Earlier weekend")
  tab.click("Later weekend")
  expect tab.is_visible("2nd weekend of April, year 1")
  tab.click("Fly the weekend")
  expect tab.is_visible("3rd weekend of May, year 1")
}

test "a morning is marked as flown even with one passenger, and not with none" {
  expect open_game(weekends(1)).count(css(".week .flew")) == 2
  expect open_game([:dismiss, :fly]).count(css(".week .grounded")) == 2
}

test "the keyboard can find out an earlier weekend's backlog" {
  tab = open_game(weekends(3))
  tab.press_in("Earlier weekend", "enter")
  expect tab.has_text(css(".weekend header"), " 22 waiting")
}

test "the arrows show all that hovering does, for every weekend" {
  tab = open_game(terms(price: 100, validity: :season) + weekends(24))
  for _ in 0..24 {
    tip = tab.attribute(css(".week.chosen"), "data-tip") else panic("a past weekend has a tip")
    shown = tab.texts(css(".weekend header h2, .weekend header p")).join(" · ")
    for fact in tip.split_text(": ") { expect shown.split_text(" · ").list().has(fact) }
    if tab.is_enabled("Earlier weekend") { tab.press_in("Earlier weekend", "enter") }
  }

  expect tab.is_disabled("Earlier weekend")
}
