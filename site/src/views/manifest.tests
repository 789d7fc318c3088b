import test_tabs { css }
import ../pages { open_game, top_figures }
import ../rules/balloons { Balloon }
import ../rules/dates { Day }
import ../rules/game { Move }
import ../rules/moves { growing_herd, played, terms, weekends }

with test_tabs

// Nine of the first sixteen are free on a first weekend. The first eight of those weigh 646 kg,
// which leaves no room for Priya's 70.
test "opening weekend's flights list who flew, and the lift that they used" {
  tab = open_game([])
  tab.click("Flights")
  expect tab.is_visible("Fly a weekend, and you'll see here who got a seat.")
  tab.click("Fly the weekend")
  expect tab.texts(css(".verdict")) == ["646 of 678 kg", "70 of 601 kg"]
  expect tab.texts(css(".saturday li span")).map(it => it.cut(' ').0).join(" ")
    == "Cleo Edith Greta Hamish Kit Mo Nia Otto"
  expect tab.texts(css(".sunday li small")) == ["70 kg, waited 1 week"]
  expect tab.texts(css(".reviews small")) == ["9 reviews like this"]
}

test "a whole herd's flights show just those whom the voucher book has flying in them" {
  moves = growing_herd + weekends(8)
  company = played(moves)
  tab = open_game(moves)
  tab.click("Flights")
  var heads = 0
  for day in Day.all {
    for row, balloon in Balloon.all {
      var aboard = List<Text>()
      for place, voucher in company.book.vouchers {
        :flown(launch) = voucher.status else continue
        if (launch.morning.week, launch.morning.day, launch.balloon)
            == (company.week - 1, day, balloon) {
          aboard.push(passenger_name(place))
        }
      }

      expect tab.texts(css(".{day.name} article:nth-of-type({row + 1}) li span")) == aboard
      heads += aboard.size
    }
  }

  expect (tab.count(css(".aloft")), tab.count(css(".passenger"))) == (15, heads)
}

test "the news and the flights give their thousands commas" {
  tab = open_game(growing_herd + weekends(50))
  tab.click("Flights")
  expect tab.texts(css(".saturday .verdict"))[0] == "989 of 1,008 kg"
  for _ in 0..2 { tab.click("Earlier weekend") }
  expect tab.texts(css(".sunday .verdict"))[0] == "1,056 of 1,056 kg"
  for _ in 0..12 { tab.click("Earlier weekend") }
  expect tab.has_text(css(".weekend header p"), " · 1,073 waiting · ")
}

test "the reporter is listed last in a plain balloon, and still gives it five stars" {
  start = [Move.buy(:humbug), :hire] + terms(price: 340) + weekends(13)
  tab = open_game(start + [:invite_reporter, :fly])
  tab.click("Flights")
  [cow, humbug] = tab.texts(css(".saturday .verdict")) else panic("there are two balloons")
  expect cow.ends_with("is over its limit of 7") and humbug == "126 of 345 kg"
  expect tab.texts(css(".manifest li span")) == ["Edith Iqbal", "The reporter"]
  expect tab.texts(css(".manifest li small"))[1] == "70 kg" and tab.count(css(".load i")) == 2
  expect tab.texts(css(".reviews .stars")) == ["★★★★★", "★★★★"]
  expect tab.texts(css(".reviews q"))[0] == "Worth getting up for."
  expect tab.texts(css(".reviews small")) == ["the local paper", "1 review like this"]
  expect top_figures(tab).rating == "4.4 ★"
  expect top_figures(open_game(start + [:fly])).rating == "4.3 ★"
}

test "the reporter can fill a basket to the last kilogram, and isn't counted as a passenger" {
  start = terms(price: 360) + weekends(111)
  tab = open_game(start + [:invite_reporter] + weekends(6))
  tab.click("Flights")
  expect tab.texts(css(".verdict")) == ["537 of 537 kg", "71 of 601 kg"]
  expect tab.texts(css(".saturday li span"))[6..] == ["The reporter"]
  expect tab.texts(css(".sunday li span")) == ["Agnes Jolly"]
  expect tab.has_text(css(".weekend header p"), " · 7 flown · ")
  expect tab.texts(css(".result")) == ["6 passengers flown", "1 passenger flown"]
}
