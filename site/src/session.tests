import json
import test_tabs { css, open_blank_tab, open_tab }
import ./games { growing_herd, open_game, weekends }

with test_tabs

test "a game outlasts a reload" {
  tab = open_game(weekends(4))
  tab.click("Fly the weekend")
  tab.reload()
  expect tab.is_visible("1st weekend of May, year 1")
}

// These figures were recorded, and not worked out. A save is only its moves, so whatever changes
// them also rewrites the games that players have in progress. Only update them if that's meant.
test "a whole saved game still ends as it did" {
  tab = open_game(growing_herd() + weekends(64))
  expect tab.texts(css(".figures dd")) == ["£396,002", "0", "2.5 ★", "£480,602"]
  expect tab.texts(css(".tally")) == ["5,275 sold: 4,845 flown, 0 waiting, 430 refunded"]
}

test "every kind of move is saved as soon as it's made" {
  tab = open_tab("/")
  moves: List<List<Text>> = [
    ["Buy Puddle, £8,000"], ["Hire for £1,500"], ["6 months"], ["Fly the weekend"], ["On sale"],
    ["Sell Puddle", "Sell"], ["Let one go", "Let go"],
  ]
  standing = css(".figures dd, .demand, .pilots h3")
  tab.click("Herd")
  for clicks in moves {
    before = tab.texts(standing)
    for label in clicks { tab.click(label) }
    after = tab.texts(standing)
    tab.reload()
    tab.click("Herd")
    expect after != before and tab.texts(standing) == after
  }
}

test "two tabs take turns at the same game" {
  (first, second) = (open_tab("/"), open_tab("/"))
  first.click("Fly the weekend")
  second.click("Fly the weekend")
  first.click("Fly the weekend")
  expect first.is_visible("3rd weekend of April, year 1")
  expect second.is_visible("3rd weekend of April, year 1")
}

test "a tab that slept through a year's play doesn't save over it" {
  tab = open_game(weekends(2))
  newer = json.encode(Journal { seed: 1, moves: weekends(60) })
  tab.store(:local, "weather-permitting", newer, is_heard: false)
  tab.click("6 months")
  tab.reload()
  expect tab.texts(css(".weekend h2")) == ["4th weekend of June, year 2"]
}

test "a damaged save gives a new game" {
  tab = open_blank_tab()
  tab.store(:local, "weather-permitting", `{"seed":1,"moves":[{"set_offer":{"price":5}},"fly"]}`)
  tab.visit("/")
  tab.click("Fly the weekend")
  expect tab.is_visible("1st weekend of April, year 1")
}

test "the game goes on when it can't be saved" {
  tab = open_tab("/")
  tab.set_storage_full(true)
  for _ in 0..2 { tab.click("Fly the weekend") }
  expect tab.is_visible("2nd weekend of April, year 1")
}
