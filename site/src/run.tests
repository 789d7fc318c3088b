// When Run flies and when it pauses. Its code is in session.stet.
import test_tabs { BrowserTab, css, open_tab, wait }
import ./pages { has_cash_warning, open_game, saved_game, shown_weekend, top_figures }
import ./rules/game { Move }
import ./rules/moves { shut_shop, terms, weekends }

with test_tabs

// Extend can only bring on the warning in the last month, when it can't put off the refunds.
const nearly_closed: List<Move> =
  terms(price: 190, validity: :half_year) + weekends(85) + [:dismiss] + weekends(35)

fn fly_by_hand(tab: BrowserTab) {
  if each(false, true) { tab.click("Fly the weekend") } else { tab.press("f") }
}

test "Run flies one weekend after another, until Pause" {
  tab = open_tab("/")
  tab.click("Run")
  wait(3s)
  tab.click("Pause")
  wait(10s)
  expect tab.is_visible("3rd weekend of April, year 1")
}

test "Run pauses when its tab is hidden, until it's started again" {
  tab = open_tab("/")
  tab.click("Run")
  tab.hide()
  wait(1m)
  tab.show()
  wait(1m)
  expect shown_weekend(tab) == "1st weekend of April, year 1" and tab.is_visible("Run")
  tab.click("Run")
  wait(2s)
  expect shown_weekend(tab) == "3rd weekend of April, year 1"
}

test "however Run began, and whenever its tab is hidden, it flies no more" {
  tab = open_tab("/")
  if each(false, true) { tab.click("Run") } else { tab.press("r") }
  wait(each(0ms, 1190ms, 3s))
  flown = shown_weekend(tab)
  tab.hide()
  wait(each(0ms, 100ms, 1m))
  tab.show()
  expect tab.is_visible("Run")
  wait(1m)
  expect shown_weekend(tab) == flown
}

test "Run pauses when the player looks back, by the arrow or on the calendar" {
  tab = open_game(weekends(2))
  tab.click("Run")
  (pressed, shown) = each(
    ("Earlier weekend", "2nd weekend of April, year 1"),
    ("1st weekend of April, year 1: 14 waiting", "1st weekend of April, year 1"),
  )
  tab.click(pressed)
  wait(10s)
  expect tab.is_visible("Run") and saved_game(tab).moves == weekends(3)
  expect shown_weekend(tab) == shown
}

test "Run stops by itself before the cash is gone" {
  tab = open_game([:dismiss, :buy(:duck), :hire] + shut_shop)
  tab.click("Run")
  wait(1m)
  expect tab.is_visible("Run") and has_cash_warning(tab)
  expect top_figures(tab).cash.starts_with("£")
}

test "Run pauses as a weekend turns the gauge red, and goes on when it's pressed again" {
  tab = open_tab("/")
  tab.click("3 months")
  tab.click("Run")
  wait(1m)

  // That's the 22nd weekend.
  expect shown_weekend(tab) == "2nd weekend of September, year 1"
  expect tab.count(css(".gauge.red")) == 1
  tab.click("Run")
  wait(3s)
  expect shown_weekend(tab) == "1st weekend of October, year 1"
  expect tab.count(css(".gauge.red")) == 1 and tab.is_visible("Pause")
}

test "Run pauses again when a gauge that was rescued turns red once more" {
  tab = open_game(terms(validity: :season) + weekends(22))
  tab.click("Run")
  tab.click("Extend 11 for £220")
  tab.click("Buy back 20 for £6,132")
  tab.click("Buy back")
  expect tab.count(css(".gauge.red")) == 0
  tab.click("Run")
  wait(1m)
  expect tab.count(css(".gauge.red")) == 1 and tab.is_visible("Run")
  expect shown_weekend(tab) == "4th weekend of September, year 1"
}

test "Run pauses when a weekend that's flown by hand turns the gauge red" {
  tab = open_game(terms(validity: :season) + weekends(20))
  tab.click("Run")
  fly_by_hand(tab)
  wait(10s)
  expect shown_weekend(tab) == "2nd weekend of September, year 1"
  expect top_figures(tab).owed == "59" and tab.count(css(".broken")) == 0
  expect tab.is_visible("Run")
}

test "the weekend that pauses Run is saved, even if it's the first that Run flies" {
  tab = open_game(terms(validity: :season) + weekends(each(20, 21)))
  tab.click("Run")
  wait(10s)
  tab.reload()
  expect shown_weekend(tab) == "2nd weekend of September, year 1"
}

test "Run goes on after a weekend that's flown by hand and brings no warning" {
  tab = open_tab("/")
  tab.click("Run")
  fly_by_hand(tab)
  wait(3s)
  expect shown_weekend(tab) == "4th weekend of April, year 1"
  expect tab.is_visible("Pause")
}

test "Run pauses when a weekend that's flown by hand brings on the cash warning" {
  tab = open_game([Move.buy(:duck)] + shut_shop + weekends(3))
  tab.click("Run")
  fly_by_hand(tab)
  wait(10s)
  expect top_figures(tab).cash == "£1,430" and has_cash_warning(tab) and tab.is_visible("Run")
}

test "Run pauses when spending brings on the cash warning, and goes on when it's pressed again" {
  tab = open_game(shut_shop)
  tab.click("Herd")
  tab.click("Run")
  tab.click("Buy Puddle, £8,000")
  expect top_figures(tab).cash == "£3,130" and tab.is_visible("Pause")
  tab.click("Hire for £1,500")
  wait(10s)
  expect top_figures(tab).cash == "£1,630" and has_cash_warning(tab) and tab.is_visible("Run")

  tab.click("Run")
  wait(10s)
  expect top_figures(tab).cash == "−£380" and tab.is_visible("All hot air")
  expect shown_weekend(tab) == "4th weekend of April, year 1"
}

test "Run pauses when Extend brings on the cash warning" {
  tab = open_game(nearly_closed)
  tab.click("Run")
  expect not has_cash_warning(tab) and tab.is_visible("Pause")
  tab.click("Extend 8 for £160")
  wait(10s)
  expect top_figures(tab).cash == "£16,374" and has_cash_warning(tab) and tab.is_visible("Run")
}

test "Run doesn't pause for a gauge that a purchase turns red" {
  // The only pilot leaves Humbug for Puddle, whose basket is smaller.
  tab = open_game(terms(price: 260, validity: :season) + [:buy(:humbug)] + weekends(33))
  tab.click("Herd")
  tab.click("Run")
  expect tab.count(css(".gauge.red")) == 0
  tab.click("Buy Puddle, £8,000")
  expect tab.count(css(".gauge.red")) == 1 and tab.is_visible("Pause")
  wait(2s)
  expect shown_weekend(tab) == "3rd weekend of December, year 1"
}
