import test_tabs { css, open_tab, wait }
import ../games { open_game, weekends }
import ../rules/shop { Offer }

with test_tabs

test "the forecast moves on with the weekends, and is only sure of the first" {
  tab = open_game(weekends(2))
  expect tab.texts(css(".forecast small")) == ["Apr wk 3", "Apr wk 4", "May wk 1", "May wk 2"]
  expect tab.texts(css(".forecast span")).map(it => it.ends_with("?")) == [false, true, true, true]
}

test "Run flies one weekend after another, until Pause" {
  tab = open_tab("/")
  tab.click("Run")
  wait(3s)
  tab.click("Pause")
  wait(10s)
  expect tab.is_visible("3rd weekend of April, year 1")
}

test "Run pauses when its tab is hidden, until it's started again" {
  tab = open_tab("/")
  tab.click("Run")
  tab.hide()
  wait(1m)
  tab.show()
  wait(1m)
  expect tab.texts(css(".weekend h2")) == ["1st weekend of April, year 1"] and tab.is_visible("Run")
  tab.click("Run")
  wait(2s)
  expect tab.texts(css(".weekend h2")) == ["3rd weekend of April, year 1"]
}

test "however Run began, and whenever its tab is hidden, it flies no more" {
  tab = open_tab("/")
  if each(false, true) { tab.click("Run") } else { tab.press("r") }
  wait(each(0ms, 1190ms, 3s))
  flown = tab.texts(css(".weekend h2"))
  tab.hide()
  wait(each(0ms, 100ms, 1m))
  tab.show()
  expect tab.is_visible("Run")
  wait(1m)
  expect tab.texts(css(".weekend h2")) == flown
}

test "Run stops by itself before the cash is gone" {
  tab = open_game([:dismiss, :buy(:duck), :hire, :set_offer(Offer { is_on_sale: false })])
  tab.click("Run")
  wait(1m)
  expect tab.is_visible("Run") and tab.has_text(css(".advice"), "Cash won't cover")
  expect tab.texts(css(".figures dd"))[0].starts_with("£")
}

test "Run pauses as a weekend turns the gauge red, and goes on when it's pressed again" {
  tab = open_tab("/")
  tab.click("3 months")
  tab.click("Run")
  wait(1m)

  // That's the 22nd weekend.
  expect tab.texts(css(".weekend h2")) == ["2nd weekend of September, year 1"]
  expect tab.count(css(".gauge.over")) == 1
  tab.click("Run")
  wait(3s)
  expect tab.texts(css(".weekend h2")) == ["1st weekend of October, year 1"]
  expect tab.count(css(".gauge.over")) == 1 and tab.is_visible("Pause")
}

test "Run pauses again when a gauge that was rescued turns red once more" {
  tab = open_game([:set_offer(Offer { validity: :season })] + weekends(22))
  tab.click("Run")
  tab.click("Extend 11 for £220")
  tab.click("Buy back 20 for £6,132")
  tab.click("Buy back")
  expect tab.count(css(".gauge.over")) == 0
  tab.click("Run")
  wait(1m)
  expect tab.count(css(".gauge.over")) == 1 and tab.is_visible("Run")
  expect tab.texts(css(".weekend h2")) == ["4th weekend of September, year 1"]
}

test "the advice on overselling drops each thing that has been done" {
  tab = open_game([:set_offer(Offer { validity: :season })] + weekends(23))
  oversold = "You've promised more than the mornings can deliver. You could"
  expect tab.texts(css(".advice")) == ["{oversold} extend, buy back, sell less or add a balloon."]
  tab.click("On sale")
  tab.click("Extend 11 for £220")
  expect tab.texts(css(".advice")) == ["{oversold} buy back or add a balloon."]
}
