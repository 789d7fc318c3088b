// The game that's being played on this page.
import storage
import ./rules/advice { is_short_of_cash }
import ./rules/game { Move }
import ./rules/journal { Journal }
import ./rules/outlook { look_ahead }

// Everyone's first game has the same weather, which is on the kind side.
const first_seed = 1

const time_per_weekend = 1200ms

live saved =
  storage.slot("weather-permitting", Journal { seed: first_seed }, on.outside_change: load())

var journal = @saved.value

// This always equals the journal's replay, which would be too slow to work out after every move.
pub var company = @saved.value.replay()

pub var is_running = false

pub live is_trading = @company.stage is :trading
pub live ahead = look_ahead(@company)

pub fn play(move: Move) {
  if not @company.allows(move) { return }
  @company.play(move)
  @journal.record(move)
  @saved.set(@journal)
}

fn load() {
  @is_running = false
  @journal = @saved.value
  @company = @journal.replay()
}

pub fn set_running(is_on: Bool) { @is_running = is_on }

// Time stops when cash first runs short, so that the player has a chance to act.
task keep_flying {
  run while @is_running and @is_trading

  loop {
    was_short = is_short_of_cash(@company)
    play(:fly)
    if is_short_of_cash(@company) and not was_short { @is_running = false }
    await sleep(time_per_weekend)
  }
}
