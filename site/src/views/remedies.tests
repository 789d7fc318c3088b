import test_tabs { BrowserTab, css, open_tab, wait }
import ../names { passenger_name }
import ../pages { TopFigures, fly, open_game, read_ending, read_tally, saved_text, top_figures }
import ../rules/moves { bunched_queue, growing_herd, idle, terms, weekends }

with test_tabs

fn buttons(tab: BrowserTab) -> List<Text> { tab.texts(css(".promises button")) }

// What Vouchers has under Expires and Status.
fn look_up(tab: BrowserTab, number: Size) -> List<Text> {
  tab.click("Vouchers")
  tab.type("Search", "{number} {passenger_name(number - 1)}")
  wait(1s)
  row = tab.texts(css("tbody tr:first-of-type > *"))
  expect row[0] == "{number}"
  row[6..]
}

test "the opening shows neither button" { expect buttons(open_game([])) == [] }

test "eight who would have run out of time are extended, and then flown" {
  tab = open_game(idle + weekends(46) + [:hire])
  expect tab.is_visible("Broken promises: 8 of 16 (50%).")
  expect buttons(tab) == ["Extend 8 for £160"]
  tab.click("Extend 8 for £160")
  expect buttons(tab) == [] and tab.is_focused(css(".promises"))

  tab.reload()
  expect top_figures(tab).cash == "£3,448"
  expect tab.is_visible("8 waiting for about 105 seats by June, year 2.")
  expect tab.count(css(".gauge.red, .gauge.amber")) == 0
  expect look_up(tab, 9) == ["Jun wk 3, Y2, extended", "Waiting"]
  expect look_up(tab, 8) == ["Mar wk 2, Y2", "Refunded £344"]

  fly(tab, 3)
  expect tab.is_visible("16 sold: 8 flown, 0 waiting, 8 refunded")
  tab.click("Accounts")
  expect tab.texts(css("thead th"))[3..6]
    == ["Refunds", "Extensions, buy-backs", "Balloons, hiring"]
  third = tab.texts(css("tbody tr:nth-of-type(3) > *"))
  expect third[0] == "Mar wk 3, Y2" and third[3..6] == ["£0", "−£160", "−£1,500"]
  expect tab.texts(css("tbody tr:nth-of-type(2) > *"))[3..6] == ["£0", "£0", "£0"]
}

test "a search finds the vouchers that were extended" {
  tab = open_game(idle + weekends(46) + [:extend])
  tab.click("Vouchers")
  tab.type("Search", "extended")
  wait(1s)
  expect tab.texts(css("tbody tr > :first-child")) == List.filled_by(8, it => "{9 + it}")
}

test "near closing, only those who'd gain a free weekend are extended" {
  tab = open_game(terms(validity: :half_year) + weekends(119))
  tab.click("Extend 5 for £100")
  for number in [941, 946, 947, 949, 950] {
    expect look_up(tab, number)[0] == "Oct wk 4, Y3, extended"
  }

  for number in [945, 948] { expect look_up(tab, number)[0] == "Oct wk 3, Y3" }
  fly(tab, 1)
  expect tab.count(css(".gauge.red")) == 1 and buttons(tab) == []
}

test "Extend is disabled if the cash won't cover it" {
  // Puddle's £8,000, 37 weeks at £90 and four at £150 leave £70.
  tab = open_game(idle + weekends(37) + [:buy(:duck)] + weekends(4))
  expect top_figures(tab).cash == "£70" and tab.is_disabled("Extend 4 for £80")
}

test "extended vouchers can be bought back, and if they're left they expire on their new date" {
  tab = open_game(idle + weekends(46))
  tab.click("Extend 8 for £160")
  expect buttons(tab) == ["Buy back 8 for £3,540"]
  fly(tab, 12)
  expect buttons(tab) == [] and top_figures(tab).owed == "8"
  fly(tab, 1)
  for number in 9..=12 {
    expect look_up(tab, number) == ["Jun wk 3, Y2, extended", "Refunded £380"]
  }

  expect look_up(tab, 13) == ["Jun wk 4, Y2, extended", "Waiting"]
}

test "saying no to a buy-back changes nothing" {
  tab = open_game(bunched_queue)
  expect buttons(tab) == ["Buy back 25 for £11,146"]
  before = (tab.screen(), saved_text(tab))
  tab.click("Buy back 25 for £11,146")
  tab.click("Cancel")
  expect (tab.screen(), saved_text(tab)) == before
}

test "a buy-back refunds at once, outlasts a reload, and isn't in the news" {
  tab = open_game(bunched_queue)
  rating = top_figures(tab).rating
  tab.click("Buy back 25 for £11,146")
  tab.click("Buy back")
  if each(false, true) { tab.reload() }
  expect top_figures(tab) == TopFigures { cash: "£116,494", owed: "109", rating, worth: "£94,594" }
  expect tab.is_visible("109 waiting for about 154 seats by October, year 3.")
  expect tab.count(css(".gauge.amber")) == 1 and buttons(tab) == []
  expect look_up(tab, 414)[1] == "Refunded £487, bought back"
  expect look_up(tab, 580)[1] == "Refunded £403, bought back"
  expect look_up(tab, 579)[1] == "Waiting"

  fly(tab, 1)
  expect tab.has_text(css(".weekend header"), " · 0 refunded · ")
  tab.click("Accounts")
  expect tab.texts(css("tbody tr:first-of-type > *"))[3..6] == ["£0", "−£11,146", "£0"]
  tab.click("Calendar")
  expect tab.count(css(".chosen .waiting")) == 1 and tab.count(css(".chosen .refunded")) == 0
}

test "a buy-back costs some worth, and saves a rank" {
  tab = open_game(bunched_queue + [:buy_back] + weekends(20))
  expect read_ending(tab) == [
    "Talk of the village",
    "You retire worth £132,702. It takes £200,000 to be “Best in show”.",
    "Broken promises: 18 of 664 (2%).",
  ]

  expect read_tally(tab) == "664 sold: 621 flown, 0 waiting, 43 refunded"
  expect read_ending(open_game(bunched_queue + weekends(20))) == [
    "Barely off the ground",
    "You retire worth £135,148. Broken promises cost you “Talk of the village”.",
    "Broken promises: 43 of 664 (6%).",
  ]
}

test "a whole herd that buys back in time breaks no promise" {
  tab = open_game(growing_herd + weekends(59))
  tab.click("Buy back 517 for £163,980")
  tab.click("Buy back")
  tab.click("On sale")
  fly(tab, 5)
  expect tab.is_visible("You retire worth £377,020. It takes £400,000 to be “Head of the herd”.")
  expect not tab.has_text(css(".ending"), "Broken promises")
}

test "both remedies can be taken, in either order" {
  tab = open_game(terms(validity: :season) + weekends(23))
  expect tab.is_visible("In average weather, 18 passengers would run out of time.")
  (extend, buy_back) = ("Extend 11 for £220", "Buy back 20 for £6,132")
  expect buttons(tab) == [extend, buy_back]
  for label in each([extend, buy_back, "Buy back"], [buy_back, "Buy back", extend]) {
    tab.click(label)
  }

  expect (top_figures(tab).cash, top_figures(tab).owed) == ("£26,058", "46")
  expect tab.count(css(".gauge.amber")) == 1
}

test "a buy-back that the cash won't cover is disabled, and does nothing in a save" {
  moves = terms(validity: :season) + weekends(25) + [:buy(:elephant)]
  tab = open_game(each(moves, moves + [:buy_back]))
  expect top_figures(tab).cash == "£6,510" and tab.is_disabled("Buy back 29 for £8,994")
  tab.click("Extend 22 for £440")
  expect top_figures(tab).cash == "£6,070"
}

test "neither Run nor a key changes a buy-back's cost while the page is asking" {
  tab = open_game(bunched_queue[..bunched_queue.size - 1])
  tab.click("Run")
  tab.click("Buy back 25 for £11,146")
  tab.press("f")
  tab.press("r")
  wait(1m)
  tab.click("Buy back")
  expect top_figures(tab).cash == "£116,494"
}

test "the question about a buy-back goes away if another tab flies on" {
  tab = open_game(bunched_queue)
  tab.click("Buy back 25 for £11,146")
  expect tab.is_visible("Buy back 25 vouchers?")
  fly(open_tab("/"), 1)
  expect not tab.is_visible("Buy back 25 vouchers?")
}

test "the books' longest rows fit a laptop, and both buttons fit a phone" {
  books = open_game(idle + weekends(46) + [:extend, :buy_back, :fly])
  books.resize(1280, 800)
  for title in ["Vouchers", "Accounts"] {
    books.click(title)
    expect books.bounding_box(css("table")).width < books.bounding_box(css(".books")).width
  }

  phone = open_game(terms(validity: :season) + weekends(40))
  phone.resize(320, 800)
  expect buttons(phone).size == 2 and not phone.overflows_horizontally(css(".promises"))
}
