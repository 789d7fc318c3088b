import test_tabs { open_blank_tab, open_tab }
import ./games { open_game, weekends }

with test_tabs

test "a game outlasts a reload" {
  tab = open_game(weekends(4))
  tab.click("Fly the weekend")
  tab.reload()
  expect tab.is_visible("1st weekend of May, year 1")
}

test "two tabs take turns at the same game" {
  (first, second) = (open_tab("/"), open_tab("/"))
  first.click("Fly the weekend")
  second.click("Fly the weekend")
  first.click("Fly the weekend")
  expect first.is_visible("3rd weekend of April, year 1")
  expect second.is_visible("3rd weekend of April, year 1")
}

test "a damaged save gives a new game" {
  tab = open_blank_tab()
  tab.store(:local, "weather-permitting", `{"seed":1,"moves":[{"set_offer":{"price":5}},"fly"]}`)
  tab.visit("/")
  tab.click("Fly the weekend")
  expect tab.is_visible("1st weekend of April, year 1")
}

test "the game goes on when it can't be saved" {
  tab = open_tab("/")
  tab.set_storage_full(true)
  for _ in 0..2 { tab.click("Fly the weekend") }
  expect tab.is_visible("2nd weekend of April, year 1")
}
