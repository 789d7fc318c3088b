// Page tests start from a saved game.
import json
import test_tabs { BrowserTab, open_blank_tab }
import ./rules/game { Move }
import ./rules/journal { Journal }

pub fn weekends(count: Size) -> List<Move> { List.filled(count, Move.fly) }

pub fn open_game(moves: List<Move>) -> BrowserTab {
  tab = open_blank_tab()
  tab.store(:local, "weather-permitting", json.encode(Journal { seed: 1, moves }))
  tab.visit("/")
  tab
}
