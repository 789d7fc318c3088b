import test_tabs { BoundingBox, BrowserTab, css, open_tab, wait }
import ../pages { TopFigures, open_game, read_tally, saved_game, top_figures }
import ../rules/moves { terms, weekends }
import ../rules/shop { Offer }

with test_tabs

test "the figures start from sixteen vouchers at £200" {
  expect top_figures(open_tab("/"))
    == TopFigures { cash: "£12,000", owed: "16", rating: "4.2 ★", worth: "£19,600" }
}

test "the price and the date change what will sell, and are remembered" {
  tab = open_tab("/")
  expect tab.is_visible("Selling about 8.9 a week.")
  tab.type("Price", "290")
  expect tab.is_visible("£290") and tab.is_visible("Selling about 4.4 a week.")
  tab.click("3 months")
  tab.reload()
  expect tab.value("Price") == "290" and tab.is_visible("Selling about 3.3 a week.")
}

test "with the shop shut, a weekend costs £870 and flies nine of the sixteen" {
  tab = open_tab("/")
  tab.click("On sale")
  expect tab.is_visible("The shop is shut.")
  tab.click("Fly the weekend")
  expect top_figures(tab)
    == TopFigures { cash: "£11,130", owed: "7", rating: "4.2 ★", worth: "£20,530" }
}

test "the promises can be kept with a pilot, and not without one" {
  tab = open_tab("/")
  expect tab.has_text(css(".promises"), "But keep selling like this")
  tab.type("Price", "340")
  expect tab.is_visible("Average weather has room for them all.")
  expect open_game([:dismiss]).texts(css(".promises p")) == [
    "16 waiting for about 0 seats by March, year 2.",
    "In average weather, 16 passengers would run out of time.",
  ]
}

test "the gauge shows the share of the likely seats that's promised" {
  tab = open_game([])
  expect tab.has_text(css(".promises"), "16 waiting for about 265 seats")
  share = tab.bounding_box(css(".gauge div")).width / tab.bounding_box(css(".gauge")).width
  expect 0.055 < share < 0.065 and tab.count(css(".gauge.over")) == 0
}

test "the gauge turns red when Christmas oversells the herd" {
  expect open_game([:buy(:duck)] + weekends(39)).count(css(".gauge.over")) == 1
}

test "in the last month the shop sells only to those who can come, so nobody is refunded" {
  tab = open_game(terms(price: 330, validity: :year_and_half) + weekends(119))
  var notes = List<Text>(), sales = List<Text>()
  for _ in 0..4 {
    notes += tab.texts(css(".demand"))
    tab.click("Fly the weekend")
    sales.push(tab.texts(css(".weekend header p"))[0].cut_text(" · ").0)
  }

  expect notes == ["3.0", "2.2", "1.5", "0.8"].map(it => "Selling about {it} a week.")
  expect sales[1..] == ["3 sold", "1 sold", "1 sold"]
  expect tab.is_visible("2 waiting for about 6 seats by October, year 3.")
  tab.click("Fly the weekend")
  expect read_tally(tab) == "454 sold: 454 flown, 0 waiting, 0 refunded"
  expect top_figures(tab).worth == "£103,140"
}

test "buyers who are free every weekend are never turned away" {
  tab = open_game(terms(price: 340, validity: :season) + weekends(124))
  expect read_tally(tab) == "254 sold: 240 flown, 0 waiting, 14 refunded"
  expect top_figures(tab).worth == "£38,936"
}

fn open_on_phone() -> BrowserTab {
  tab = open_game([], has_touch_screen: true)
  tab.resize(390, 844)
  tab
}

// The price in figures, and where the slider's knob is.
fn shown_price(tab: BrowserTab) -> (List<Text>, Text) {
  (tab.texts(css(".price b")), tab.value("Price"))
}

fn has_scrolled(tab: BrowserTab) -> Bool { tab.bounding_box(css("html")).y < 0.0 }

test "a swipe up from the slider's track scrolls the page, and leaves the price alone" {
  tab = open_on_phone()
  slider = tab.bounding_box("Price")
  (x, y) = (slider.width / 2.0 + each(-95.0, 100.0), slider.height / 2.0)
  tab.finger_down("Price", x, y)
  tab.finger_move("Price", x, y - 200.0)
  tab.finger_up()
  expect has_scrolled(tab)
  expect shown_price(tab) == (["£200"], "200") and saved_game(tab).moves == []
}

test "a tap on the slider's track leaves the price alone" {
  tab = open_on_phone()
  tab.tap("Price")
  wait(1s)
  expect shown_price(tab) == (["£200"], "200") and saved_game(tab).moves == []
}

// At £200, the knob is a little over a third of the way along.
fn knob_x(slider: BoundingBox) -> F64 { 0.39 * slider.width }

test "a finger can drag the knob to the slider's end" {
  tab = open_on_phone()
  slider = tab.bounding_box("Price")
  tab.finger_down("Price", knob_x(slider), slider.height / 2.0)
  tab.finger_move("Price", slider.width, slider.height / 2.0)
  expect shown_price(tab) == (["£360"], "360")
  tab.finger_up()
  expect saved_game(tab).moves == [:set_offer(Offer { price: 360 })]
}

// Each is the points that a finger passes through, measured from where it lands.
const scrolling_swipes: List<List<(F64, F64)>> = [
  [(0.0, -200.0)],
  [(-80.0, -80.0)],
  [(60.0, -120.0)],
  [(8.0, 0.0), (8.0, -120.0)],
  [(0.0, -40.0), (70.0, -40.0)],
  [(30.0, -30.0), (70.0, -30.0)],
]

test "no swipe that scrolls the page changes the price, even for a moment during Run" {
  set_time_limit(180s)
  tab = open_on_phone()
  tab.set_frame_rate(10)
  slider = tab.bounding_box("Price")
  (x, y) = (knob_x(slider) + each(-70.0, 0.0, 8.0, 110.0), slider.height / 2.0)
  tab.click("Run")
  always(
    () => shown_price(tab) == (["£200"], "200"),
    () => {
      tab.finger_down("Price", x, y)
      wait(1300ms)
      for (across, down) in each(scrolling_swipes) {
        // The slider moves up with the page, and the finger's path is in the window.
        scrolled = slider.y - tab.bounding_box("Price").y
        tab.finger_move("Price", x + across, y + down + scrolled)
      }

      tab.finger_up()
    },
  )

  expect has_scrolled(tab) and saved_game(tab).moves.all(it => it is :fly)
}

fn start_scrolling(tab: BrowserTab) {
  tab.finger_down("Price", 20.0, 12.0)
  tab.finger_move("Price", 20.0, -100.0)
}

test "after a swipe, even one that's interrupted, the arrow keys and the mouse set the price" {
  tab = open_on_phone()
  start_scrolling(tab)
  if each(false, true) { tab.finger_up() } else { tab.cancel_touch() }

  tab.press_in("Price", "right")
  expect shown_price(tab) == (["£210"], "210")
  tab.point_at("Price", 2.0, 12.0)
  tab.pointer_down()
  expect shown_price(tab) == (["£100"], "100")
  tab.point_at("Price", tab.bounding_box("Price").width - 2.0, 12.0)
  tab.pointer_up()
  expect shown_price(tab) == (["£360"], "360")
}

test "after a swipe a finger can slide the knob, and once it's sliding it may leave the track" {
  tab = open_on_phone()
  start_scrolling(tab)
  tab.finger_up()

  slider = tab.bounding_box("Price")
  tab.finger_down("Price", knob_x(slider), 12.0)
  tab.finger_move("Price", slider.width / 2.0, 12.0)
  expect shown_price(tab) == (["£230"], "230")
  tab.finger_move("Price", knob_x(slider), -60.0)
  tab.finger_up()
  expect shown_price(tab) == (["£200"], "200")
}
