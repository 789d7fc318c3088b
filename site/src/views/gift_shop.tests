import test_tabs { css, open_tab }
import ../pages { open_game, read_tally, top_figures }
import ../rules/moves { terms, weekends }

with test_tabs

test "the price and the date change what will sell, and are remembered" {
  tab = open_tab("/")
  expect tab.is_visible("Selling about 8.9 a week.")
  tab.type("Price", "290")
  expect tab.is_visible("£290") and tab.is_visible("Selling about 4.4 a week.")
  tab.click("3 months")
  tab.reload()
  expect tab.value("Price") == "290" and tab.is_visible("Selling about 3.3 a week.")
}

test "the shop names the occasion, and how many weekends a month its buyers keep free" {
  tab = open_game(weekends(40))
  notes = css(".voucher > small, .demand")
  expect tab.texts(notes) == [
    "Longer dates sell better. These buyers keep 2 weekends a month free.",
    "Selling about 12.0 a week for Valentine's Day.",
  ]

  tab.click("18 months")
  expect tab.texts(notes) == [
    "Longer dates sell better. These buyers keep 1 weekend a month free.",
    "Selling about 13.2 a week for Valentine's Day.",
  ]
}

test "in the last month the shop sells only to those who can come, so nobody is refunded" {
  tab = open_game(terms(price: 330, validity: :year_and_half) + weekends(119))
  var notes = List<Text>(), sales = List<Text>()
  for _ in 0..4 {
    notes += tab.texts(css(".demand"))
    tab.click("Fly the weekend")
    sales.push(tab.texts(css(".weekend header p"))[0].cut_text(" · ").0)
  }

  expect notes == ["3.0", "2.2", "1.5", "0.8"].map(it => "Selling about {it} a week.")
  expect sales[1..] == ["3 sold", "1 sold", "1 sold"]
  expect tab.is_visible("2 waiting for about 6 seats by October, year 3.")
  tab.click("Fly the weekend")
  expect read_tally(tab) == "454 sold: 454 flown, 0 waiting, 0 refunded"
  expect top_figures(tab).worth == "£103,140"
}

test "buyers who are free every weekend are never turned away" {
  tab = open_game(terms(price: 340, validity: :season) + weekends(124))
  expect read_tally(tab) == "254 sold: 240 flown, 0 waiting, 14 refunded"
  expect top_figures(tab).worth == "£38,936"
}
