// Fingers, keys and the mouse on the price's slider, which is in gift_shop.stet.
import test_tabs { BoundingBox, BrowserTab, css, wait }
import ../pages { open_game, saved_game }
import ../rules/shop { Offer }

with test_tabs

// Each is the points that a finger passes through, measured from where it lands.
const scrolling_swipes: List<List<(F64, F64)>> = [
  [(0.0, -200.0)],
  [(-80.0, -80.0)],
  [(60.0, -120.0)],
  [(8.0, 0.0), (8.0, -120.0)],
  [(0.0, -40.0), (70.0, -40.0)],
  [(30.0, -30.0), (70.0, -30.0)],
]

fn open_on_phone() -> BrowserTab {
  tab = open_game([], has_touch_screen: true)
  tab.resize(390, 844)
  tab
}

// The price in figures, and where the slider's knob is.
fn shown_price(tab: BrowserTab) -> (List<Text>, Text) {
  (tab.texts(css(".price b")), tab.value("Price"))
}

fn has_scrolled(tab: BrowserTab) -> Bool { tab.bounding_box(css("html")).y < 0.0 }

// At £200, the knob is a little over a third of the way along.
fn knob_x(slider: BoundingBox) -> F64 { 0.39 * slider.width }

fn start_scrolling(tab: BrowserTab) {
  tab.finger_down("Price", 20.0, 12.0)
  tab.finger_move("Price", 20.0, -100.0)
}

test "a swipe up from the slider's track scrolls the page, and leaves the price alone" {
  tab = open_on_phone()
  slider = tab.bounding_box("Price")
  (x, y) = (slider.width / 2.0 + each(-95.0, 100.0), slider.height / 2.0)
  tab.finger_down("Price", x, y)
  tab.finger_move("Price", x, y - 200.0)
  tab.finger_up()
  expect has_scrolled(tab)
  expect shown_price(tab) == (["£200"], "200") and saved_game(tab).moves == []
}

test "a tap on the slider's track leaves the price alone" {
  tab = open_on_phone()
  tab.tap("Price")
  wait(1s)
  expect shown_price(tab) == (["£200"], "200") and saved_game(tab).moves == []
}

test "a finger can drag the knob to the slider's end" {
  tab = open_on_phone()
  slider = tab.bounding_box("Price")
  tab.finger_down("Price", knob_x(slider), slider.height / 2.0)
  tab.finger_move("Price", slider.width, slider.height / 2.0)
  expect shown_price(tab) == (["£360"], "360")
  tab.finger_up()
  expect saved_game(tab).moves == [:set_offer(Offer { price: 360 })]
}

test "no swipe that scrolls the page changes the price, even for a moment during Run" {
  set_time_limit(180s)
  tab = open_on_phone()
  tab.set_frame_rate(10)
  slider = tab.bounding_box("Price")
  (x, y) = (knob_x(slider) + each(-70.0, 0.0, 8.0, 110.0), slider.height / 2.0)
  tab.click("Run")
  always(
    () => shown_price(tab) == (["£200"], "200"),
    () => {
      tab.finger_down("Price", x, y)
      wait(1300ms)
      for (across, down) in each(scrolling_swipes) {
        // The slider moves up with the page, and the finger's path is in the window.
        scrolled = slider.y - tab.bounding_box("Price").y
        tab.finger_move("Price", x + across, y + down + scrolled)
      }

      tab.finger_up()
    },
  )

  expect has_scrolled(tab) and saved_game(tab).moves.all(it => it is :fly)
}

test "after a swipe, even one that's interrupted, the arrow keys and the mouse set the price" {
  tab = open_on_phone()
  start_scrolling(tab)
  if each(false, true) { tab.finger_up() } else { tab.cancel_touch() }

  tab.press_in("Price", "right")
  expect shown_price(tab) == (["£210"], "210")
  tab.point_at("Price", 2.0, 12.0)
  tab.pointer_down()
  expect shown_price(tab) == (["£100"], "100")
  tab.point_at("Price", tab.bounding_box("Price").width - 2.0, 12.0)
  tab.pointer_up()
  expect shown_price(tab) == (["£360"], "360")
}

test "after a swipe a finger can slide the knob, and once it's sliding it may leave the track" {
  tab = open_on_phone()
  start_scrolling(tab)
  tab.finger_up()

  slider = tab.bounding_box("Price")
  tab.finger_down("Price", knob_x(slider), 12.0)
  tab.finger_move("Price", slider.width / 2.0, 12.0)
  expect shown_price(tab) == (["£230"], "230")
  tab.finger_move("Price", knob_x(slider), -60.0)
  tab.finger_up()
  expect shown_price(tab) == (["£200"], "200")
}
