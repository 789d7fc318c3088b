import test_tabs { css }
import ../pages { open_game }
import ../rules/game { Move }
import ../rules/moves { growing_herd, played, weekends }

with test_tabs

// The selector of the balloon that has this place in the herd.
fn craft_on(day: Day, place: Size) -> Text {
  ".scene:nth-of-type({Int(day) + 1}) :not(.craft){" + .craft".repeat(place + 1)}"
}

test "in ten knots the duck flies and the cow sleeps, and the flights say why" {
  tab = open_game([:buy(:duck)] + weekends(39))
  expect tab.texts(css(".conditions")) == ["Saturday 10 kn · 2°C", "Sunday 15 kn · -3°C"]
  expect tab.texts(css(".result")) == ["6 passengers flown", "Too windy"]
  expect tab.count(css(".craft")) == 4 and tab.count(css(".aloft")) == 1
  tab.click("Flights")
  [cow, duck] = tab.texts(css(".saturday .verdict")) else panic("there are two balloons")
  expect cow == "10 kn is over its limit of 7" and duck.ends_with(" of 464 kg")
}

test "rain is drawn on wet mornings alone" {
  tab = open_game(weekends(1))
  expect tab.count(css(".scene .rain")) == 0
  tab.click("Fly the weekend")
  expect tab.count(css(".scene .rain")) == 2
  expect tab.texts(css(".result")) == ["Rained off", "Rained off"]
}

test "when nothing flies, the caption gives the hardiest balloon's reason" {
  tab = open_game([:buy(:duck)] + weekends(38) + [:dismiss, :fly])
  expect tab.texts(css(".result")) == ["No pilot", "Too windy"]
}

test "before the first weekend, the cow isn't said to have flown" {
  expect open_game([]).name_of(css(".scene:first-of-type .craft")) == "Buttercup: Ready to board"
}

test "before the first weekend, the whole herd is aloft with empty baskets, pilots or not" {
  tab = open_game([:buy(:duck)])
  for day in Day.all {
    expect [0, 1].map(place => tab.name_of(css(craft_on(day, place))))
      == ["Buttercup: Ready to board", "Puddle: Ready to board"]
  }

  expect [".craft", ".aloft", ".flame", ".passenger"].map(it => tab.count(css(it))) == [4, 4, 4, 0]
}

test "a balloon says that it flew just when the voucher book has someone flying in it" {
  moves = each([Move.buy(:duck)], [Move.buy(:duck), :fly], growing_herd + weekends(8))
  company = played(moves)
  tab = open_game(moves)
  for day in Day.all {
    for row, balloon in company.herd {
      has_flown = company.book.vouchers.any(it => {
        :flown(launch) = it.status else return false
        (launch.morning.week, launch.morning.day, launch.balloon)
          == (company.week - 1, day, balloon)
      })

      expect (tab.name_of(css(craft_on(day, row))) == "{balloon.title}: Flew") == has_flown
    }
  }
}
