import test_tabs { BrowserTab, css }
import ../games { open_game, weekends }
import ../rules/game { Move }
import ../rules/shop { Offer, Validity }

with test_tabs

type Color = green | amber | red

// What a player sees of the gauge, to the nearest percent.
data Reading { sentence: Text, color: Color, percent: Int }

fn read_gauge(tab: BrowserTab) -> Reading {
  style = tab.attribute(css(".gauge div"), "style") else panic("the gauge has a width")
  width = style.replace("width:", "").cut('%').0.trim().to_float() else panic("it's a percentage")
  Reading {
    sentence: tab.texts(css(".promises p"))[0],
    color: read_color(tab),
    percent: width.round().to_int() else panic("it's a number"),
  }
}

fn read_color(tab: BrowserTab) -> Color {
  if tab.count(css(".gauge.over")) == 1 { return :red }
  if tab.count(css(".gauge.tight")) == 1 { :amber } else { :green }
}

fn lines_beneath(tab: BrowserTab) -> List<Text> { tab.texts(css(".promises p"))[1..] }

fn choose(validity: Validity) -> List<Move> { [:set_offer(Offer { validity })] }

const shut_shop: List<Move> = [:set_offer(Offer { is_on_sale: false })]
const expiry_buttons: List<Text> = ["3 months", "6 months", "12 months", "18 months"]

test "the opening gauge runs to the last voucher's expiry, and is full with no pilot" {
  expect read_gauge(open_game([])) == Reading {
    sentence: "16 waiting for about 265 seats by March, year 2.",
    color: :green,
    percent: 6,
  }

  expect read_gauge(open_game([:dismiss])) == Reading {
    sentence: "16 waiting for about 0 seats by March, year 2.",
    color: :red,
    percent: 100,
  }
}

test "a green gauge stays green when a short expiry is pressed" {
  tab = open_game(weekends(20) + shut_shop)
  for button in expiry_buttons {
    tab.click(button)
    expect read_gauge(tab) == Reading {
      sentence: "93 waiting for about 265 seats by August, year 2.",
      color: :green,
      percent: 35,
    }

    expect lines_beneath(tab) == ["Average weather has room for them all."]
  }
}

test "an amber gauge stays amber on any expiry, with the shop open or shut" {
  tab = open_game(weekends(28))
  if each(false, true) { tab.click("On sale") }
  for button in expiry_buttons {
    tab.click(button)
    expect read_gauge(tab) == Reading {
      sentence: "172 waiting for about 265 seats by October, year 2.",
      color: :amber,
      percent: 65,
    }
  }
}

test "a red gauge stays red when a long expiry is pressed" {
  tab = open_game(choose(:season) + weekends(36))
  tab.click("On sale")
  tab.click("18 months")
  expect read_gauge(tab) == Reading {
    sentence: "The first 8 of 144 waiting, for about 2 seats by January, year 2.",
    color: :red,
    percent: 100,
  }

  expect lines_beneath(tab) == ["In average weather, 113 passengers would run out of time."]
}

test "long dates at the back don't hide short ones at the front" {
  tab = open_game(choose(:season) + weekends(28) + choose(:year_and_half) + weekends(4))
  expect read_gauge(tab) == Reading {
    sentence: "The first 50 of 117 waiting, for about 11 seats by January, year 2.",
    color: :red,
    percent: 100,
  }

  expect lines_beneath(tab) == ["In average weather, 45 passengers would run out of time."]
}

test "a short date counts the long ones that wait ahead of it" {
  tab = open_game(choose(:year_and_half) + weekends(24) + choose(:season) + weekends(2))
  expect read_gauge(tab) == Reading {
    sentence: "The first 163 of 170 waiting, for about 31 seats by January, year 2.",
    color: :red,
    percent: 100,
  }

  expect lines_beneath(tab) == ["In average weather, 15 passengers would run out of time."]
}

test "with nobody waiting the gauge is empty, and only future sales get a warning" {
  empty = Reading { sentence: "Nobody is waiting.", color: :green, percent: 0 }
  tab = open_game(shut_shop + weekends(16))
  expect read_gauge(tab) == empty
  expect lines_beneath(tab) == []
  tab.click("On sale")
  expect read_gauge(tab) == empty
  expect lines_beneath(tab)
    == ["But keep selling like this to the end, and you'd refund about 603."]
}
