import test_tabs { css, open_tab, wait }
import ./pages { TopFigures, has_cash_warning, open_game, shown_weekend, top_figures }
import ./rules/moves { shut_shop, weekends }

with test_tabs

test "the cow flies on opening weekend, with a head in the basket for each passenger" {
  tab = open_tab("/")
  tab.click("Fly the weekend")
  expect tab.is_visible("1st weekend of April, year 1")
  expect tab.texts(css(".result")) == ["8 passengers flown", "1 passenger flown"]
  expect tab.count(css(".passenger")) == 9
}

test "the first weekend goes as README.md shows it" {
  tab = open_tab("/")
  tab.click("Fly the weekend")
  expect top_figures(tab)
    == TopFigures { cash: "£12,530", owed: "14", rating: "4.2 ★", worth: "£20,530" }
  expect shown_weekend(tab) == "1st weekend of April, year 1"
  expect tab.is_visible("7 sold · 9 flown · 0 refunded · 14 waiting · +£530")
}

test "the keys fly and run, and the help stops the clock" {
  tab = open_tab("/")
  tab.press("f")
  tab.press("r")
  tab.press("?")
  wait(10s)
  tab.press("f")
  tab.click("Back to the field")
  expect tab.is_visible("2nd weekend of April, year 1") and tab.is_visible("Run")
}

test "the help explains the remedies and the rank, with their figures" {
  tab = open_tab("/")
  tab.click("How to play")
  for words in [
    "For £20 each, they get 12 more weekends",
    "their price, £3 for each week of waiting and £100",
    "one rank lower for each full 5%",
  ] {
    expect tab.has_text(css("dialog"), words)
  }
}

test "the help explains the reporter" {
  tab = open_tab("/")
  tab.click("How to play")
  for words in ["once a year", "counts as 40 five-star reviews", "goes up with 70 kg to spare"] {
    expect tab.has_text(css("dialog"), words)
  }
}

test "the help says when Run pauses, and that starting again asks first" {
  tab = open_tab("/")
  tab.click("How to play")
  for words in ["turns the gauge red", "brings on the cash warning", "you're asked first"] {
    expect tab.has_text(css("dialog"), words)
  }
}

test "holding R doesn't race a company past its cash warning, into ruin" {
  tab = open_game([:buy(:duck)] + shut_shop)
  tab.key_down("r")
  for _ in 0..30 { tab.key_repeat("r") }
  tab.key_up("r")
  wait(1m)
  expect tab.texts(css(".ending h2")) == []
  expect has_cash_warning(tab)
}

test "holding any shortcut does just what one press does" {
  keys = each(commands.map(it => it.keys))
  (pressed, held) = (open_tab("/", browser: "pressed"), open_tab("/", browser: "held"))
  pressed.press(keys)
  held.key_down(keys)
  for _ in 0..3 {
    held.key_repeat(keys)
    expect held.screen() == pressed.screen()
  }
}

test "every tab fits a phone" {
  tab = open_game(weekends(40))
  tab.resize(375, 800)
  for title in ["Calendar", "Herd", "Flights", "Vouchers", "Accounts"] {
    tab.click(title)
    expect not tab.overflows_horizontally(css("html"))
  }
}

test "clicking about at random breaks nothing" {
  set_time_limit(180s)
  open_game(weekends(each(0, 50, 123))).run_random_steps(60)
}
