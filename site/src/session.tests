import json
import test_tabs { BrowserTab, css, open_tab, role, wait }
import ./pages {
  TopFigures, fly, open_game, open_save, read_tally, save_key, saved_text, shown_weekend,
  top_figures,
}
import ./rules/moves { growing_herd, shut_shop, terms, weekends }
import ./words { money }

with test_tabs

const lost_notice = "Your saved game couldn't be read, so this is a new one."

// This company can make any kind of move.
const well_off: List<Move> = [Move.buy(:duck)] + weekends(8)

// Another tab may have played on, changed only the terms, or begun again in any weather.
fn elsewhere(moves: [Move]) -> List<Journal> {
  [
    Journal { seed: 1, moves: moves + [Move.fly] },
    Journal { seed: 1, moves: moves + terms(price: 300) },
    Journal { seed: 1 },
    Journal { seed: 2, moves },
  ]
}

// Saves as another tab would. A tab that's asleep doesn't hear of it.
fn save_elsewhere(tab: BrowserTab, game: Journal, is_heard: Bool) {
  tab.store(:local, save_key, json.encode(game), is_heard: is_heard)
}

fn expect_to_be_playing(tab: BrowserTab, game: Journal) {
  expect saved_text(tab) == json.encode(game)
  replayed = game.replay()
  expect top_figures(tab).cash == money(replayed.cash)
  expect tab.value("Price") == "{replayed.offer.price}"
}

test "a game outlasts a reload" {
  tab = open_game(weekends(4))
  tab.click("Fly the weekend")
  tab.reload()
  expect tab.is_visible("1st weekend of May, year 1")
}

// These figures were recorded, and not worked out. A save is only its moves, so whatever changes
// them also rewrites the games that players have in progress. Only update them if that's meant.
test "a whole saved game still ends as it did" {
  tab = open_game(growing_herd + weekends(64))
  expect top_figures(tab)
    == TopFigures { cash: "£396,107", owed: "0", rating: "2.5 ★", worth: "£480,707" }
  expect read_tally(tab) == "5,246 sold: 4,845 flown, 0 waiting, 401 refunded"
}

test "every kind of move is saved as soon as it's made" {
  tab = open_tab("/")
  moves: List<List<Text>> = [
    ["Buy Puddle, £8,000"], ["Hire for £1,500"], ["6 months"], ["Fly the weekend"], ["On sale"],
    ["Sell Puddle", "Sell"], ["Let one go", "Let go"],
  ]
  standing = css(".figures dd, .demand, .pilots h3")
  tab.click("Herd")
  for clicks in moves {
    before = tab.texts(standing)
    for label in clicks { tab.click(label) }
    after = tab.texts(standing)
    tab.reload()
    tab.click("Herd")
    expect after != before and tab.texts(standing) == after
  }
}

test "two tabs take turns at the same game" {
  (first, second) = (open_tab("/"), open_tab("/"))
  first.click("Fly the weekend")
  second.click("Fly the weekend")
  first.click("Fly the weekend")
  expect first.is_visible("3rd weekend of April, year 1")
  expect second.is_visible("3rd weekend of April, year 1")
}

test "a tab that slept through a year's play doesn't save over it" {
  tab = open_game(weekends(2))
  save_elsewhere(tab, Journal { seed: 1, moves: weekends(60) }, is_heard: false)
  tab.click("6 months")
  tab.reload()
  expect shown_weekend(tab) == "4th weekend of June, year 2"
}

test "whatever is pressed in a tab that's behind, it takes up the saved game and plays on from it" {
  tab = open_game(well_off)
  tab.click("Herd")
  var newer = each(elsewhere(well_off))
  save_elsewhere(tab, newer, is_heard: false)
  presses: List<List<Text>> = [
    ["Fly the weekend"], ["Run"], ["6 months"], ["On sale"], ["Buy Humbug, £7,000"],
    ["Hire for £1,500"], ["Sell Puddle", "Sell"], ["Let one go", "Let go"],
    ["New game", "Start again"],
  ]
  for label in each(presses) { tab.click(label) }
  wait(5s)
  expect_to_be_playing(tab, newer)
  expect tab.is_checked("On sale")

  tab.click("Fly the weekend")
  newer.moves.push(:fly)
  expect_to_be_playing(tab, newer)
}

test "a remedy that's pressed in a tab that's behind is dropped, as its cost may have changed" {
  oversold = terms(validity: :season) + weekends(23)
  tab = open_game(oversold)
  newer = Journal { seed: 1, moves: oversold + [Move.fly] }
  save_elsewhere(tab, newer, is_heard: false)
  presses: List<List<Text>> = [["Extend 11 for £220"], ["Buy back 20 for £6,132", "Buy back"]]
  for label in each(presses) { tab.click(label) }
  expect_to_be_playing(tab, newer)
}

test "a tab that slept through the reporter's ride can't invite again that year" {
  tab = open_game([])
  newer = Journal { seed: 1, moves: [:invite_reporter, :fly] }
  save_elsewhere(tab, newer, is_heard: false)
  tab.click("Invite the reporter")
  expect_to_be_playing(tab, newer)
  expect tab.count(css(".invitation")) == 0
}

test "an old game's ending can't start again over a game in progress" {
  tab = open_game([:buy(:duck), :hire] + shut_shop + weekends(9))
  newer = Journal { seed: 2, moves: weekends(3) }
  save_elsewhere(tab, newer, is_heard: false)
  tab.click(each("Play again in new weather", "Try the same weather again"))
  tab.click("Start again")
  expect_to_be_playing(tab, newer)
}

test "a question about one company's pilot can't cost the next company its own" {
  tab = open_game([:buy(:duck), :hire])
  tab.click("Herd")
  tab.click("Let one go")
  other = open_tab("/")
  other.click("New game")
  other.click("Start again")
  if tab.is_visible("Let go") { tab.click("Let go") }
  expect tab.texts(css(".pilots h3")) == ["1 pilot for 1 balloon"]
}

test "any question goes away when another tab changes the game that it was about" {
  tab = open_game(well_off)
  tab.click("Herd")
  tab.click(each("Sell Puddle", "Let one go", "New game"))
  wait(1m)
  expect tab.is_visible("Cancel")
  newer = each(elsewhere(well_off))
  save_elsewhere(tab, newer, is_heard: true)
  expect not tab.is_visible("Cancel")
  expect_to_be_playing(tab, newer)
}

test "a damaged save gives a new game" {
  tab = open_save(`{"seed":1,"moves":[{"set_offer":{"price":5}},"fly"]}`)
  tab.click("Fly the weekend")
  expect tab.is_visible("1st weekend of April, year 1")
}

test "a lost save is mentioned until the first move, and its text is kept" {
  tab = open_save("oops")
  expect tab.is_visible("Opening weekend: the forecast is perfect")
  expect tab.texts(role(:alert)) == [lost_notice]
  tab.click("Fly the weekend")
  expect not tab.is_visible(lost_notice)
  tab.reload()
  expect tab.is_visible("1st weekend of April, year 1") and not tab.is_visible(lost_notice)
  expect tab.stored(:local, "{save_key}.unread") == "oops"
  expect not open_tab("/", browser: "first visit").is_visible(lost_notice)
}

test "whatever is wrong with a save, the player is told until they move, even after a reload" {
  whole = json.encode(Journal { seed: 1, moves: weekends(2) })
  text = each(
    "",
    "null",
    whole[..whole.size - 3],
    whole.replace("fly", "swim"),
    `{"seed":1,"moves":[{"set_offer":{"price":5}}]}`,
  )
  tab = open_save(text)
  tab.click("Herd")
  tab.click("New game")
  tab.click("Cancel")
  wait(1m)
  expect tab.texts(role(:alert)) == [lost_notice]
  tab.reload()
  expect tab.texts(role(:alert)) == [lost_notice]
  expect saved_text(tab) == text
}

test "a tab that's open when its save is damaged has lost nothing, and plays on with no notice" {
  tab = open_game(weekends(2))
  tab.store(:local, save_key, "oops", is_heard: each(true, false))
  expect not tab.is_visible(lost_notice)
  tab.click("Fly the weekend")
  expect not tab.is_visible(lost_notice)
  expect_to_be_playing(tab, Journal { seed: 1, moves: weekends(3) })
}

test "any move or new game ends the notice, even one that can't be saved" {
  tab = open_save("oops")
  tab.click("Herd")
  expect tab.is_visible(lost_notice)
  tab.set_storage_full(each(false, true))
  presses: List<List<Text>> = [
    ["Run"],
    ["6 months"],
    ["Buy Humbug, £7,000"],
    ["Let one go", "Let go"],
    ["New game", "Start again"],
  ]
  for label in each(presses) { tab.click(label) }
  expect not tab.is_visible(lost_notice)
}

test "a move in one tab ends the notice in another" {
  (first, second) = (open_save("oops"), open_tab("/"))
  expect first.is_visible(lost_notice)
  second.click("Fly the weekend")
  expect not first.is_visible(lost_notice)
}

test "the game goes on when it can't be saved" {
  tab = open_tab("/")
  tab.set_storage_full(true)
  fly(tab, 2)
  expect tab.is_visible("2nd weekend of April, year 1")
}
