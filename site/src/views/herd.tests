import test_tabs { css }
import ../pages { TopFigures, open_game, top_figures }

with test_tabs

test "buying a balloon and a pilot spends the cash, and sells more vouchers" {
  tab = open_game([])
  tab.click("Herd")
  expect tab.is_disabled("Hire for £1,500") and tab.is_disabled("Buy Truffle, £16,000")
  tab.click("Buy Puddle, £8,000")
  expect tab.is_visible("1 pilot for 2 balloons") and tab.is_disabled("Buy Humbug, £7,000")
  tab.click("Hire for £1,500")
  expect tab.is_visible("2 pilots for 2 balloons") and tab.is_disabled("Hire for £1,500")
  expect top_figures(tab)
    == TopFigures { cash: "£2,500", owed: "16", rating: "4.2 ★", worth: "£14,900" }
  expect tab.is_visible("Selling about 11.7 a week.")
}

// By hand, the cow's twelve monthly chances add up to 472%, which is 39% on average.
test "a card gives its balloon's limits and costs" {
  tab = open_game([])
  tab.click("Herd")
  expect tab.texts(css(".balloon-cow dd")) == ["8", "7 kn", "39%", "640 kg", "£90", "£260"]
  expect tab.texts(css(".herd dd:last-of-type"))
    == ["£260", "£220", "£200", "£240", "£300", "£260", "£350", "£400"]
}

test "a balloon is only sold once that's confirmed" {
  tab = open_game([:buy(:duck)])
  tab.click("Herd")
  tab.click("Sell Puddle")
  tab.press("escape")
  expect tab.count(css(".owned")) == 2
  tab.click("Sell Puddle")
  tab.click("Sell")
  expect tab.count(css(".owned")) == 1 and top_figures(tab).cash == "£8,800"
}

test "with the pilot gone, the cow sleeps through a perfect weekend" {
  tab = open_game([])
  tab.click("Herd")
  tab.click("Let one go")
  tab.click("Let go")
  tab.click("Fly the weekend")
  expect tab.texts(css(".result")) == ["No pilot", "No pilot"]
  expect tab.count(css(".craft")) == 2 and tab.count(css(".aloft")) == 0
}
