import test_tabs { css }
import ../games { open_game }

with test_tabs

// Nine of the first sixteen are free on a first weekend. The first eight of those weigh 646 kg,
// which leaves no room for Priya's 70.
test "opening weekend's flights list who flew, and the lift that they used" {
  tab = open_game([])
  tab.click("Flights")
  expect tab.is_visible("Fly a weekend, and you'll see here who got a seat.")
  tab.click("Fly the weekend")
  expect tab.texts(css(".verdict")) == ["646 of 678 kg", "70 of 601 kg"]
  expect tab.texts(css(".saturday li span")).map(it => it.cut(' ').0).join(" ")
    == "Cleo Edith Greta Hamish Kit Mo Nia Otto"
  expect tab.texts(css(".sunday li small")) == ["70 kg, waited 1 week"]
  expect tab.texts(css(".reviews small")) == ["9 reviews like this"]
}
