import test_tabs { BrowserTab, css, wait }
import ../pages { TopFigures, open_game, read_ending, read_tally, saved_game, top_figures }
import ../rules/journal { Journal }
import ../rules/moves { buying_after, growing_herd, idle, shut_shop, terms, weekends }

with test_tabs

// Presses the middle of "Fly the weekend", and then whatever comes to be at that spot in the
// window.
fn keep_pressing(tab: BrowserTab, times: Size, by_finger: Bool) {
  button = tab.bounding_box("Fly the weekend")
  (x, y) = (button.x + button.width / 2.0, button.y + button.height / 2.0)
  for _ in 0..times {
    // While a dialog is open, its backdrop covers the page.
    front = css(if tab.is_visible(css("dialog")) { "dialog" } else { "html" })
    corner = tab.bounding_box(front)
    if by_finger {
      tab.finger_down(front, x - corner.x, y - corner.y)
      tab.finger_up()
    } else {
      tab.point_at(front, x - corner.x, y - corner.y)
      tab.pointer_down()
      tab.pointer_up()
    }

    wait(500ms)
  }
}

test "Run stops at closing, where nobody is owed a flight and nothing can be changed" {
  tab = open_game(terms(price: 290) + weekends(122))
  tab.click("Run")
  wait(10s)
  worth = top_figures(tab).worth
  expect top_figures(tab).owed == "0" and tab.is_visible("4th weekend of October, year 3")
  expect tab.is_visible("Barely off the ground")
  expect tab.is_visible("You retire worth {worth}. Broken promises cost you “Talk of the village”.")
  expect not tab.is_visible("Fly the weekend") and not tab.is_visible("Gift vouchers")
  tab.click("Herd")
  expect tab.is_disabled("Buy Puddle, £8,000")
}

// £4,000 pays £150 of upkeep for 26 weeks, so the 27th is one too many.
test "a company that sells nothing goes bust, and can start again" {
  tab = open_game([:dismiss, :buy(:duck)] + shut_shop + weekends(26))
  tab.click("Fly the weekend")
  expect tab.has_text(css(".ending"), "The cash ran out in October, year 1")
  expect top_figures(tab).cash == "−£50"
  tab.click(each("Try the same weather again", "Play again in new weather"))
  tab.click("Start again")
  tab.reload()
  expect top_figures(tab)
    == TopFigures { cash: "£12,000", owed: "16", rating: "4.2 ★", worth: "£19,600" }
}

test "a company with exactly £0 plays on, and isn't in the red until it's below that" {
  tab = open_game(idle + weekends(12) + [:buy(:humbug)] + weekends(28))
  expect top_figures(tab).cash == "£0" and tab.count(css(".figures .danger")) == 0
  tab.click("Fly the weekend")
  expect tab.texts(css(".figures .danger")) == ["−£140"] and tab.is_visible("All hot air")
}

test "a whole herd earns a higher rank, and loses one for each 5% of its promises that it breaks" {
  expect read_ending(open_game(growing_herd + weekends(64))) == [
    "Best in show",
    "You retire worth £480,707. Broken promises cost you “Head of the herd”.",
    "Broken promises: 401 of 5,246 (7%).",
  ]

  cheaper = growing_herd + terms(price: 190) + weekends(64)
  expect read_ending(open_game(cheaper)) == [
    "Talk of the village",
    "You retire worth £444,143. Broken promises cost you “Head of the herd”.",
    "Broken promises: 593 of 5,456 (10%).",
  ]
}

test "the highest rank has no next one, and a company that kept every promise is told of none" {
  herd = buying_after([
    (6, :pig), (16, :elephant), (8, :highland), (2, :sheep), (1, :duck), (1, :striped),
    (1, :humbug),
  ])
  tab = open_game(terms(price: 230) + herd + weekends(89))
  expect read_ending(tab) == ["Over the moon", "You retire worth £713,970."]
  expect read_tally(tab) == "5,344 sold: 5,344 flown, 0 waiting, 0 refunded"
}

test "the lowest rank can't be lost, so the ending still says what the next one takes" {
  expect read_ending(open_game(weekends(124))) == [
    "Barely off the ground",
    "You retire worth £49,439. It takes £75,000 to be “Talk of the village”.",
    "Broken promises: 431 of 1,127 (38%).",
  ]
}

test "a company that's bust is told of its broken promises too" {
  expect read_ending(open_game(idle + weekends(124))) == [
    "All hot air",
    "The cash ran out in October, year 2, and the bank has led the herd away.",
    "Broken promises: 16 of 16 (100%).",
  ]
}

test "a company that looks sound goes bust at closing, since its worth leaves out the apologies" {
  tab = open_game(terms(price: 170, validity: :year_and_half) + weekends(123))
  expect (top_figures(tab).cash, top_figures(tab).worth) == ("£129,938", "£42,308")
  tab.click("Fly the weekend")
  expect read_ending(tab) == [
    "All hot air",
    "The cash ran out in October, year 3, and the bank has led the herd away.",
    "Broken promises: 682 of 1,377 (49%).",
  ]

  expect (top_figures(tab).cash, top_figures(tab).worth) == ("−£25,056", "−£14,256")
}

test "a game in progress is only given up once that's confirmed" {
  tab = open_game(weekends(1))
  tab.click("Run")
  tab.click("New game")
  wait(10s)
  tab.click("Cancel")
  expect tab.is_visible("2nd weekend of April, year 1")
  tab.click("New game")
  tab.click("Start again")
  expect tab.is_visible("Opening weekend: the forecast is perfect")
}

test "a finished game stays if the answer is no, and gives way to the chosen weather if it's yes" {
  tab = open_game(weekends(124))
  (button, is_same) =
    each(("Try the same weather again", true), ("Play again in new weather", false))
  ending = tab.screen()
  tab.click(button)
  expect tab.has_text(css("dialog"), "{button}?")
  if each(false, true) { tab.click("Cancel") } else { tab.press("escape") }
  expect tab.screen() == ending and saved_game(tab) == Journal { seed: 1, moves: weekends(124) }

  tab.click(button)
  tab.click("Start again")
  expect top_figures(tab).cash == "£12,000"
  expect saved_game(tab).moves == [] and (saved_game(tab).seed == 1) == is_same
}

test "a few presses too many on the last weekend don't wipe the ending" {
  (width, height, by_finger) = each((375, 553, true), (1000, 700, false))
  tab = open_game(weekends(123), has_touch_screen: by_finger)
  tab.resize(width, height)
  keep_pressing(tab, 5, by_finger)
  tab.reload()
  expect tab.has_text(css(".office"), "You retire worth £49,439")
}

test "a tap too many on going bust doesn't wipe the ending" {
  tab = open_game([:dismiss, :buy(:duck)] + shut_shop + weekends(26), has_touch_screen: true)
  tab.resize(375, 553)
  keep_pressing(tab, 2, by_finger: true)
  tab.reload()
  expect tab.texts(css(".ending h2")) == ["All hot air"]
  expect top_figures(tab).cash == "−£50"
}
