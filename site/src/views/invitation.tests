// Inviting the reporter, by the button in controls.stet. manifest.tests has more on the ride.
import test_tabs { BrowserTab, css, open_tab }
import ../pages { fly, open_game, read_tally, top_figures }
import ../rules/moves { played, shut_shop, terms, weekends }

with test_tabs

fn invitation(tab: BrowserTab) -> List<Text> { tab.texts(css(".invitation button")) }

test "an invitation outlasts bad weather and a reload, and ends with the ride" {
  tab = open_game(shut_shop + weekends(1))
  tab.click("Invite the reporter")
  fly(tab, 5)
  expect tab.is_disabled("Reporter invited")
  tab.reload()
  expect tab.is_disabled("Reporter invited")

  fly(tab, 1)
  tab.click("Flights")
  expect tab.texts(css(".saturday li span"))
    == ["Bertie Hughes", "Femi Evans", "Lottie Patel", "The reporter"]
  expect tab.texts(css(".saturday .verdict")) == ["309 of 576 kg"]
  expect tab.has_text(css(".weekend header p"), " · 3 flown · ")
  expect (top_figures(tab).cash, top_figures(tab).rating) == ("£8,770", "4.4 ★")
  expect tab.texts(css(".reviews small")) == ["the local paper", "3 reviews like this"]
  expect invitation(tab) == []
  uninvited = top_figures(open_game(shut_shop + weekends(7)))
  expect (uninvited.cash, uninvited.rating) == ("£8,770", "4.3 ★")
}

test "with nobody waiting, the reporter stays invited and nothing launches" {
  tab = open_game(shut_shop + weekends(10))
  tab.click("Invite the reporter")
  for _ in 0..7 {
    fly(tab, 1)
    expect tab.count(css(".aloft")) == 0
  }

  expect tab.texts(css(".result")) == ["Nobody free to fly", "Nobody free to fly"]
  expect (top_figures(tab).cash, top_figures(tab).rating) == ("£5,010", "4.3 ★")
  expect tab.is_disabled("Reporter invited")
}

test "there's one invitation a year, and the next comes with January's first weekend" {
  ridden = terms(price: 360) + weekends(15) + [:invite_reporter, :fly]
  tab = open_game(ridden)
  tab.click("Flights")
  expect tab.texts(css(".verdict")).has("177 of 537 kg")
  fly(tab, 19)
  expect invitation(tab) == []

  twice = ridden + weekends(19) + [:invite_reporter]
  expect played(twice) == played(ridden + weekends(19))

  fly(tab, 1)
  expect tab.texts(css(".forecast small"))[0] == "Jan wk 1"
  expect not tab.is_disabled("Invite the reporter")
}

test "a ride on last year's invitation leaves this year's to use" {
  tab = open_game(terms(price: 360) + weekends(79))
  tab.click("Flights")
  tab.click("Invite the reporter")
  fly(tab, 7)
  expect invitation(tab) == ["Reporter invited"]
  fly(tab, 1)
  expect tab.texts(css(".saturday .verdict")) == ["526 of 755 kg"]

  tab.click("Invite the reporter")
  fly(tab, 5)
  expect tab.texts(css(".saturday .verdict")) == ["669 of 780 kg"] and invitation(tab) == []

  fly(tab, 32)
  expect (top_figures(tab).rating, top_figures(tab).worth) == ("4.8 ★", "£25,900")
  expect read_tally(tab) == "182 sold: 182 flown, 0 waiting, 0 refunded"
}

test "two tabs share one invitation" {
  (first, second) = (open_tab("/"), open_tab("/"))
  first.click("Invite the reporter")
  expect second.is_disabled("Reporter invited")
  fly(second, 1)
  expect invitation(first) == [] and invitation(second) == []
}

test "the invitation fits a small phone, with each of its labels on one line" {
  tab = open_tab("/")
  tab.resize(320, 800)
  height = tab.bounding_box("Fly the weekend").height
  expect tab.bounding_box("Invite the reporter").height == height
  tab.click("Invite the reporter")
  expect tab.bounding_box("Reporter invited").height == height
  expect not tab.overflows_horizontally(css(".office"))
}
