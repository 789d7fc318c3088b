import test_tabs { css }
import ../games { open_game, weekends }

with test_tabs

test "in ten knots the duck flies and the cow sleeps, and the flights say why" {
  tab = open_game([:buy(:duck)] + weekends(39))
  expect tab.texts(css(".conditions")) == ["Saturday 10 kn · 2°C", "Sunday 15 kn · -3°C"]
  expect tab.texts(css(".result")) == ["6 passengers flown", "Too windy"]
  expect tab.count(css(".craft")) == 4 and tab.count(css(".aloft")) == 1
  tab.click("Flights")
  [cow, duck] = tab.texts(css(".saturday .verdict")) else panic("there are two balloons")
  expect cow == "10 kn is over its limit of 7" and duck.ends_with(" of 464 kg")
}

test "rain is drawn on wet mornings alone" {
  tab = open_game(weekends(1))
  expect tab.count(css(".scene .rain")) == 0
  tab.click("Fly the weekend")
  expect tab.count(css(".scene .rain")) == 2
  expect tab.texts(css(".result")) == ["Rained off", "Rained off"]
}

test "when nothing flies, the caption gives the hardiest balloon's reason" {
  tab = open_game([:buy(:duck)] + weekends(38) + [:dismiss, :fly])
  expect tab.texts(css(".result")) == ["No pilot", "Too windy"]
}

test "before the first weekend, the cow isn't said to have flown" {
  expect open_game([]).name_of(css(".scene:first-of-type .craft")) == "Buttercup: Ready to board"
}
