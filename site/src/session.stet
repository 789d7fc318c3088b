// The game that's being played on this page.
import storage
import tab
import widgets/dialog
import ./rules/advice { is_short_of_cash }
import ./rules/dates { Week }
import ./rules/estimates { estimate_for }
import ./rules/game { Move }
import ./rules/gauge
import ./rules/journal { Journal }
import ./rules/remedies { buy_back_quote, extension_quote }

// Everyone's first game has the same weather, which is on the kind side.
const first_seed = 1

const time_per_weekend = 1200ms

live saved =
  storage.slot("weather-permitting", Journal { seed: first_seed }, on.outside_change: load())

var journal = @saved.value

// This always equals the journal's replay, which would be too slow to work out after every move.
pub var company = @saved.value.replay()

// Whether this game stands in for a save that couldn't be read, and hasn't been played yet.
pub var has_lost_save = @saved.is_unreadable

// The weekend that the player has gone back to look at, if any.
var chosen_week: Week? = none

pub live shown_week = @chosen_week else (@company.week - 1)
pub live is_running = keep_flying.running
pub live is_trading = @company.stage is :trading
pub live estimate = estimate_for(@company)
pub live extension = extension_quote(@company)
pub live buy_back = buy_back_quote(@company, @estimate)

// A weekend can't be taken back, so Run never plays on where the player can't see it.
tested claim if not tab.visible { not @is_running }

pub fn play(move: Move) {
  if not @company.allows(move) { return }
  if move is :fly { @chosen_week = none }
  @has_lost_save = false
  before = copy @journal
  advance(move)
  @journal.record(move)
  save(before)
}

fn advance(move: Move) {
  // Run never flies on past a new cash warning, or a weekend that turned the gauge red.
  claim if is_short_of_cash(@company) { is_short_of_cash(old @company) or pause called }
  claim if move is :fly and estimate_for(@company).at_risk > 0 {
    estimate_for(old @company).at_risk > 0 or pause called
  }

  (was_short, was_red) = (is_short_of_cash(@company), gauge.is_red(@estimate))
  @company.play(move)
  if is_short_of_cash(@company) and not was_short { pause() }
  if move is :fly and gauge.is_red(@estimate) and not was_red { pause() }
}

fn start(seed: Int) {
  before = copy @journal
  switch_to(Journal { seed })
  save(before)
}

// A sleeping tab doesn't hear the others save. So if what's saved isn't `before`, the player was
// acting on a game that's gone, and gets the saved one. Call this last, as a panic doesn't undo it.
fn save(before: Journal) {
  after = copy @journal
  was_current = @saved.change(newest => {
    if newest != before { return false }
    newest = copy after
    true
  })

  if not was_current { load() }
}

// Any question that's open was about the game that's being replaced, so it goes too.
fn load() {
  confirm.stop()
  switch_to(@saved.value)
}

fn switch_to(other: Journal) {
  @chosen_week = none
  @has_lost_save = false
  pause()
  @journal = other
  @company = @journal.replay()
}

// A step that the player is asked about first.
pub type Decision = play(Move) | start_in_new_weather | start_in_same_weather

pub action confirm(decision: Decision, title: Text, detail: Text, accept: Text) {
  skip if running

  pause()
  is_destructive = decision is not :play(_)
  if await dialog.confirm(title, detail: detail, accept: accept, is_destructive: is_destructive) {
    match decision {
      :play(move) => play(move)
      :start_in_new_weather => start(Random.below(1_000_000_000))
      :start_in_same_weather => start(@company.seed)
    }
  }
}

pub fn show_week(week: Week) {
  @chosen_week = week
  pause()
}

action keep_flying() {
  skip if running

  // This asks the browser, in case the timer comes before the task below has heard.
  while @is_trading and Window.is_visible() {
    play(:fly)
    await sleep(time_per_weekend)
  }
}

pub fn run_or_pause() {
  if @is_running { pause() } else { keep_flying() }
}

pub fn pause() { keep_flying.stop() }

task pause_when_hidden {
  run while not tab.visible

  pause()
}
