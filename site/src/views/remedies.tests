import test_tabs { BrowserTab, css, wait }
import ../games { open_game, weekends }
import ../names { passenger_name }
import ../rules/game { Move }
import ../rules/shop { Offer, Validity }

with test_tabs

const idle: List<Move> = [:dismiss, :set_offer(Offer { is_on_sale: false })]

fn choose(validity: Validity) -> List<Move> { [:set_offer(Offer { validity })] }

fn buttons(tab: BrowserTab) -> List<Text> { tab.texts(css(".promises button")) }

fn cash(tab: BrowserTab) -> Text { tab.texts(css(".figures dd"))[0] }

fn fly(tab: BrowserTab, count: Size) {
  for _ in 0..count { tab.click("Fly the weekend") }
}

// What Vouchers has under Expires and Status.
fn look_up(tab: BrowserTab, number: Size) -> List<Text> {
  tab.click("Vouchers")
  tab.type("Search", "{number} {passenger_name(number - 1)}")
  wait(1s)
  row = tab.texts(css("tbody tr:first-of-type > *"))
  expect row[0] == "{number}"
  row[6..]
}

test "the opening shows neither button" { expect buttons(open_game([])) == [] }

test "eight who would have run out of time are extended, and then flown" {
  tab = open_game(idle + weekends(46) + [:hire])
  expect tab.is_visible("Broken promises: 8 of 16 (50%).")
  expect buttons(tab) == ["Extend 8 for £160"]
  tab.click("Extend 8 for £160")
  expect buttons(tab) == [] and tab.is_focused(css(".promises"))

  tab.reload()
  expect cash(tab) == "£3,448"
  expect tab.is_visible("8 waiting for about 105 seats by June, year 2.")
  expect tab.count(css(".gauge.over, .gauge.tight")) == 0
  expect look_up(tab, 9) == ["Jun wk 3, Y2, extended", "Waiting"]
  expect look_up(tab, 8) == ["Mar wk 2, Y2", "Refunded £344"]

  fly(tab, 3)
  expect tab.is_visible("16 sold: 8 flown, 0 waiting, 8 refunded")
  tab.click("Accounts")
  expect tab.texts(css("thead th"))[3..6]
    == ["Refunds", "Extensions, buy-backs", "Balloons, hiring"]
  third = tab.texts(css("tbody tr:nth-of-type(3) > *"))
  expect third[0] == "Mar wk 3, Y2" and third[3..6] == ["£0", "−£160", "−£1,500"]
  expect tab.texts(css("tbody tr:nth-of-type(2) > *"))[3..6] == ["£0", "£0", "£0"]
}

test "a search finds the vouchers that were extended" {
  tab = open_game(idle + weekends(46) + [:extend])
  tab.click("Vouchers")
  tab.type("Search", "extended")
  wait(1s)
  expect tab.texts(css("tbody tr > :first-child")) == List.filled_by(8, it => "{9 + it}")
}

test "near closing, only those who'd gain a free weekend are extended" {
  tab = open_game(choose(:half_year) + weekends(119))
  tab.click("Extend 5 for £100")
  for number in [941, 946, 947, 949, 950] {
    expect look_up(tab, number)[0] == "Oct wk 4, Y3, extended"
  }

  for number in [945, 948] { expect look_up(tab, number)[0] == "Oct wk 3, Y3" }
  fly(tab, 1)
  expect tab.count(css(".gauge.over")) == 1 and buttons(tab) == []
}

test "Extend is disabled if the cash won't cover it" {
  // Puddle's £8,000, 37 weeks at £90 and four at £150 leave £70.
  tab = open_game(idle + weekends(37) + [:buy(:duck)] + weekends(4))
  expect cash(tab) == "£70" and tab.is_disabled("Extend 4 for £80")
}
