// What the tests of the page share: opening it, pressing it, and reading it back. The moves to open
// it with are in rules/moves.tests.
import json
import test_tabs { BrowserTab, css, open_blank_tab }
import ./rules/game { Move }
import ./rules/journal { Journal }

// This is spelled out apart from session.stet's, so that a change that strands saved games fails.
pub const save_key = "weather-permitting"

// Opens the first game, after these moves.
pub fn open_game(moves: List<Move>, has_touch_screen: Bool = false) -> BrowserTab {
  open_save(json.encode(Journal { seed: 1, moves }), has_touch_screen: has_touch_screen)
}

// Opens the page with this text as its save, whether or not that can be read.
pub fn open_save(text: Str, has_touch_screen: Bool = false) -> BrowserTab {
  tab = open_blank_tab()
  if has_touch_screen { tab.add_touch_screen() }
  tab.store(:local, save_key, text)
  tab.visit("/")
  tab
}

pub fn saved_text(tab: BrowserTab) -> Text {
  tab.stored(:local, save_key) else panic("a game is saved")
}

pub fn saved_game(tab: BrowserTab) -> Journal { json.decode<Journal>(saved_text(tab)) }

pub fn fly(tab: BrowserTab, count: Size) {
  for _ in 0..count { tab.click("Fly the weekend") }
}

// The four figures at the top of the page.
pub data TopFigures { cash: Text, owed: Text, rating: Text, worth: Text }

pub fn top_figures(tab: BrowserTab) -> TopFigures {
  ["Cash", cash, "Flights owed", owed, "Rating", rating, "Worth", worth] =
    tab.texts(css(".figures dt, .figures dd")) else panic("each figure follows its name")
  TopFigures { cash, owed, rating, worth }
}

// The heading over the launch field.
pub fn shown_weekend(tab: BrowserTab) -> Text { only_text(tab, ".weekend h2") }

// The count of vouchers that's under Vouchers, or in the ending.
pub fn read_tally(tab: BrowserTab) -> Text { only_text(tab, ".tally") }

// The ending's title and sentences, up to its tally.
pub fn read_ending(tab: BrowserTab) -> List<Text> {
  tab.texts(css(".ending h2, .ending p:not(.tally), .ending .broken"))
}

pub fn has_cash_warning(tab: BrowserTab) -> Bool {
  tab.has_text(css(".advice"), "Cash won't cover")
}

fn only_text(tab: BrowserTab, selector: Str) -> Text {
  [text] = tab.texts(css(selector)) else panic("the page has just one of these")
  text
}
