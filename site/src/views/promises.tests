import test_tabs { BrowserTab, css, open_tab }
import ../pages { open_game }
import ../rules/dates { Month, month_and_year, month_of }
import ../rules/estimates { estimate_for }
import ../rules/game { Game }
import ../rules/gauge { Color, tightest_promise }
import ../rules/moves {
  Stretches, bunched_queue, idle, moves_of, played, shut_shop, terms, weekends,
}
import ../rules/odds { seats_a_weekend }
import ../rules/shop { Validity }

with test_tabs

const expiry_buttons: List<Text> = ["3 months", "6 months", "12 months", "18 months"]

// The price slider moves in tens of pounds.
type Tens = Int where 10 <= it <= 36

// What a player sees of the gauge, to the nearest percent.
data Reading { sentence: Text, color: Color, percent: Int }

fn read_gauge(tab: BrowserTab) -> Reading {
  style = tab.attribute(css(".gauge div"), "style") else panic("the gauge has a width")
  width = style.replace("width:", "").cut('%').0.trim().to_float() else panic("it's a percentage")
  Reading { sentence: read_sentence(tab), color: read_color(tab), percent: rounded(width) }
}

fn read_sentence(tab: BrowserTab) -> Text { tab.texts(css(".promises p"))[0] }

fn read_color(tab: BrowserTab) -> Color {
  [color] = Color.all.filter(it => tab.count(css(".gauge.{it.name}")) == 1)
    else panic("the gauge has one color")
  color
}

fn lines_beneath(tab: BrowserTab) -> List<Text> { tab.texts(css(".promises p"))[1..] }

fn warns_of_running_out(tab: BrowserTab) -> Bool {
  tab.has_text(css(".promises"), "would run out of time")
}

// A slow model, which works out the gauge a voucher at a time, adding up each one's seats afresh.
fn slow_reading(company: Game, is_anyone_out_of_time: Bool) -> Reading {
  queue = company.book.vouchers.filter(it => it.status is :waiting)
  usual = Month.all.map(month => seats_a_weekend(company.herd, company.pilots, month))
  var highest = 0.0, sentence = "Nobody is waiting."
  for place, voucher in queue {
    count = place + 1
    var seats = 0.0
    for week in company.week..=voucher.expires_on { seats += usual[Int(month_of(week))] }

    // With no seats the share is infinite. Shares that differ only by a float's error are tied.
    share = F64(count) / seats
    if share < highest * (1.0 - 1e-13) { continue }
    highest = share
    who = if count == queue.size {
      "{count.with_commas()} waiting"
    } else {
      "The first {count.with_commas()} of {queue.size.with_commas()} waiting,"
    }

    about = rounded(seats).with_noun("seat", "seats")
    sentence = "{who} for about {about} by {month_and_year(voucher.expires_on)}."
  }

  color: Color = if is_anyone_out_of_time { :red } else if highest > 0.6 { :amber } else { :green }
  Reading { sentence, color, percent: rounded(100.0 * min(highest, 1.0)) }
}

test "the promises can be kept with a pilot, and not without one" {
  tab = open_tab("/")
  expect tab.has_text(css(".promises"), "But keep selling like this")
  tab.type("Price", "340")
  expect tab.is_visible("Average weather has room for them all.")
  expect open_game([:dismiss]).texts(css(".promises p")) == [
    "16 waiting for about 0 seats by March, year 2.",
    "In average weather, 16 passengers would run out of time.",
  ]
}

test "the gauge shows the share of the likely seats that's promised" {
  tab = open_game([])
  expect tab.has_text(css(".promises"), "16 waiting for about 265 seats")
  share = tab.bounding_box(css(".gauge div")).width / tab.bounding_box(css(".gauge")).width
  expect 0.055 < share < 0.065 and tab.count(css(".gauge.red")) == 0
}

test "the gauge turns red when Christmas oversells the herd" {
  expect open_game([:buy(:duck)] + weekends(39)).count(css(".gauge.red")) == 1
}

test "the opening gauge runs to the last voucher's expiry, and is full with no pilot" {
  expect read_gauge(open_game([])) == Reading {
    sentence: "16 waiting for about 265 seats by March, year 2.",
    color: :green,
    percent: 6,
  }

  expect lines_beneath(open_game([])) == [
    "Average weather has room for them. But keep selling like this to the end, and you'd refund about 613.",
  ]

  expect read_gauge(open_game([:dismiss])) == Reading {
    sentence: "16 waiting for about 0 seats by March, year 2.",
    color: :red,
    percent: 100,
  }
}

test "a green gauge stays green when a short expiry is pressed" {
  tab = open_game(weekends(20) + shut_shop)
  for button in expiry_buttons {
    tab.click(button)
    expect read_gauge(tab) == Reading {
      sentence: "93 waiting for about 265 seats by August, year 2.",
      color: :green,
      percent: 35,
    }

    expect lines_beneath(tab) == ["Average weather has room for them all."]
  }
}

test "an amber gauge stays amber on any expiry, with the shop open or shut" {
  tab = open_game(weekends(28))
  if each(false, true) { tab.click("On sale") }
  for button in expiry_buttons {
    tab.click(button)
    expect read_gauge(tab) == Reading {
      sentence: "172 waiting for about 265 seats by October, year 2.",
      color: :amber,
      percent: 65,
    }
  }
}

test "a red gauge stays red when a long expiry is pressed" {
  tab = open_game(terms(validity: :season) + weekends(36))
  tab.click("On sale")
  tab.click("18 months")
  expect read_gauge(tab) == Reading {
    sentence: "The first 8 of 144 waiting, for about 2 seats by January, year 2.",
    color: :red,
    percent: 100,
  }

  expect lines_beneath(tab) == ["In average weather, 113 passengers would run out of time."]
}

test "long dates at the back don't hide short ones at the front" {
  tab = open_game(
    terms(validity: :season) + weekends(28) + terms(validity: :year_and_half) + weekends(4)
  )
  expect read_gauge(tab) == Reading {
    sentence: "The first 50 of 117 waiting, for about 11 seats by January, year 2.",
    color: :red,
    percent: 100,
  }

  expect lines_beneath(tab) == ["In average weather, 45 passengers would run out of time."]
}

test "a short date counts the long ones that wait ahead of it" {
  tab = open_game(
    terms(validity: :year_and_half) + weekends(24) + terms(validity: :season) + weekends(2)
  )
  expect read_gauge(tab) == Reading {
    sentence: "The first 163 of 170 waiting, for about 31 seats by January, year 2.",
    color: :red,
    percent: 100,
  }

  expect lines_beneath(tab) == ["In average weather, 15 passengers would run out of time."]
}

test "with nobody waiting the gauge is empty, and only future sales get a warning" {
  empty = Reading { sentence: "Nobody is waiting.", color: :green, percent: 0 }
  tab = open_game(shut_shop + weekends(16))
  expect read_gauge(tab) == empty
  expect lines_beneath(tab) == []
  tab.click("On sale")
  expect read_gauge(tab) == empty
  expect lines_beneath(tab)
    == ["But keep selling like this to the end, and you'd refund about 597."]
}

test "equal shares go to the voucher furthest back" {
  // Four of the opening vouchers expire on each of March's weekends, which have 4.17 seats each.
  tab = open_game(shut_shop + [:dismiss] + weekends(44) + [:hire])
  expect read_gauge(tab).sentence == "16 waiting for about 17 seats by March, year 2."
}

test "equal shares tie even where floats would set them apart" {
  // Humbug makes that 8.31 seats, and in floats 12 over three of those beats 16 over four.
  moves = terms(validity: :year_and_half) + [:dismiss, :fly] + shut_shop + weekends(43)
  expect read_gauge(open_game(moves + [:buy(:humbug), :hire])).sentence
    == "The first 16 of 24 waiting, for about 33 seats by March, year 2."
}

test "a gauge that's short by under half a seat is full, but not red" {
  // There are 47.7 seats for these 48, who are free every weekend.
  tab = open_game(terms(price: 220, validity: :season) + weekends(23))
  expect read_gauge(tab) == Reading {
    sentence: "48 waiting for about 48 seats by December, year 1.",
    color: :amber,
    percent: 100,
  }

  expect not warns_of_running_out(tab)
}

test "a gauge that's as near is red if its seats fall on the wrong weekends" {
  // There are 61.6 seats for these 62.
  expect read_gauge(open_game(terms(price: 250) + weekends(75))) == Reading {
    sentence: "The first 62 of 210 waiting, for about 62 seats by April, year 3.",
    color: :red,
    percent: 100,
  }
}

test "there's no room for someone who has no free weekend left" {
  tab = open_game(idle + weekends(46) + [:hire])
  expect (read_sentence(tab), read_color(tab))
    == ("8 waiting for about 8 seats by March, year 2.", Color.red)
  expect lines_beneath(tab)
    == ["In average weather, 4 passengers would run out of time. 4 have no free weekend left."]

  expect lines_beneath(open_game(idle + weekends(44) + [:hire]))
    == ["In average weather, 5 passengers would run out of time. 3 have no free weekend left."]
}

test "one passenger with no free weekend left is in the singular" {
  // Voucher 11 expires on the coming weekend, which is a 3rd, and is free on the 1st and 4th.
  expect lines_beneath(open_game(idle + weekends(45) + [:hire, :fly]))
    == ["In average weather, 1 passenger would run out of time. 1 has no free weekend left."]
}

test "a queue that has bunched on one weekend is red without being full, on any terms" {
  tab = open_game(bunched_queue)
  bunched = Reading {
    sentence: "134 waiting for about 154 seats by October, year 3.",
    color: :red,
    percent: 87,
  }

  warning: List<Text> = ["In average weather, 25 passengers would run out of time."]
  expect (read_gauge(tab), lines_beneath(tab)) == (bunched, warning)
  tab.type("Price", "100")
  for button in expiry_buttons + ["On sale"] {
    tab.click(button)
    expect (read_gauge(tab), lines_beneath(tab)) == (bunched, warning)
  }
}

test "broken promises are counted from the first that expires" {
  tab = open_game(idle + weekends(44))
  expect tab.texts(css(".promises .broken")) == []
  tab.click("Fly the weekend")
  expect tab.texts(css(".promises .broken")) == ["Broken promises: 4 of 16 (25%)."]
}

test "in any game the gauge shows the tightest promise, and is red just when the panel warns" (
  stretches: Stretches,
) {
  moves = moves_of(stretches)
  tab = open_game(moves)
  company = played(moves)
  is_anyone_out_of_time = estimate_for(company).at_risk > 0
  expect warns_of_running_out(tab) == is_anyone_out_of_time
  expected = slow_reading(company, is_anyone_out_of_time)
  expect (read_sentence(tab), read_color(tab)) == (expected.sentence, expected.color)

  // Reading the bar's width takes Chromium, which is too slow for this many games.
  expect rounded(tightest_promise(company)?.percent_full() else 0.0) == expected.percent
}

test "in any game the shop's controls move neither the gauge nor the warning" (
  stretches: Stretches,
  tens: Tens,
  validity: Validity,
) {
  tab = open_game(moves_of(stretches))
  before = (read_sentence(tab), read_color(tab), warns_of_running_out(tab))
  tab.click("{validity.months} months")
  expect (read_sentence(tab), read_color(tab), warns_of_running_out(tab)) == before
  tab.type("Price", "{10 * tens}")
  expect (read_sentence(tab), read_color(tab), warns_of_running_out(tab)) == before
  tab.click("On sale")
  expect (read_sentence(tab), read_color(tab), warns_of_running_out(tab)) == before
}
