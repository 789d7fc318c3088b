// Page tests start from a saved game.
import json
import test_tabs { BrowserTab, open_blank_tab }
import ./rules/balloons { Balloon }
import ./rules/game { Move }
import ./rules/journal { Journal }

pub fn weekends(count: Size) -> List<Move> { List.filled(count, Move.fly) }

// Sixty weekends that end with all eight balloons, and a pilot for each.
pub fn growing_herd() -> List<Move> {
  waits: List<(Size, Balloon)> = [
    (4, :humbug), (10, :duck), (14, :sheep), (6, :pig), (2, :striped), (10, :elephant),
    (14, :highland),
  ]
  waits.flat_map(((wait, balloon)) => weekends(wait) + [Move.buy(balloon), :hire])
}

pub fn open_game(moves: List<Move>, has_touch_screen: Bool = false) -> BrowserTab {
  tab = open_blank_tab()
  if has_touch_screen { tab.add_touch_screen() }
  tab.store(:local, "weather-permitting", json.encode(Journal { seed: 1, moves }))
  tab.visit("/")
  tab
}
