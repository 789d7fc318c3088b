import test_tabs { css }
import ../pages { open_game }
import ../rules/moves { idle, shut_shop, terms, weekends }

with test_tabs

test "a week's line accounts for all of the change in cash" {
  tab = open_game([:buy(:duck), :hire] + shut_shop)
  tab.click("Accounts")
  expect tab.is_visible("The books open after your first weekend.")
  tab.click("Fly the weekend")

  // That's two wages, £150 of upkeep, and one flight each for the cow and the duck.
  expect tab.texts(css("tbody tr > *"))
    == ["Apr wk 1, Y1", "£0", "−£1,130", "£0", "£0", "−£9,500", "£1,370"]
}

test "the latest week comes first, with its refunds" {
  tab = open_game(idle + weekends(45))
  tab.click("Accounts")
  expect tab.texts(css("tbody tr > *"))[..7]
    == ["Mar wk 1, Y2", "£0", "−£90", "−£1,376", "£0", "£0", "£6,574"]
}

test "a week's sales are its new vouchers, at the price that was set" {
  tab = open_game(terms(price: 250) + [:fly])
  tab.click("Vouchers")
  sold = tab.count(css("tbody tr")) - 16
  tab.click("Accounts")
  expect tab.texts(css("tbody tr > *"))[1] == "+£{(sold * 250).with_commas()}"
}

test "a balloon's price goes out in the week of its purchase, and comes back in part with its sale" {
  tab = open_game(shut_shop + [:buy(:duck), :fly])
  tab.click("Herd")
  tab.click("Sell Puddle")
  expect tab.is_visible("Sell Puddle?")
  expect tab.is_visible("You'll get £4,800 of the £8,000 that you paid.")
  tab.click("Sell")
  tab.click("Fly the weekend")

  tab.click("Accounts")
  expect tab.texts(css("thead th"))[5..] == ["Balloons, hiring", "Cash left"]
  expect tab.texts(css("tbody tr > *")).chunks(7).map(row => [row[0], row[5], row[6]].join("; "))
    == ["Apr wk 2, Y1; +£4,800; £7,520", "Apr wk 1, Y1; −£8,000; £3,070"]
}
