// Page tests start from a saved game.
import json
import test_tabs { BrowserTab, open_blank_tab }
import ./rules/game { Move }
import ./rules/journal { Journal }

pub fn open_game(moves: List<Move>, has_touch_screen: Bool = false) -> BrowserTab {
  tab = open_blank_tab()
  if has_touch_screen { tab.add_touch_screen() }
  tab.store(:local, "weather-permitting", json.encode(Journal { seed: 1, moves }))
  tab.visit("/")
  tab
}
