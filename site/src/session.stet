// The game that's being played on this page.
import storage
import ./rules/game { Move }
import ./rules/journal { Journal }
import ./rules/outlook { look_ahead }

// Everyone's first game has the same weather, which is on the kind side.
const first_seed = 1

live saved =
  storage.slot("weather-permitting", Journal { seed: first_seed }, on.outside_change: load())

var journal = @saved.value

// This always equals the journal's replay, which would be too slow to work out after every move.
pub var company = @saved.value.replay()

pub live is_trading = @company.stage is :trading
pub live ahead = look_ahead(@company)

pub fn play(move: Move) {
  if not @company.allows(move) { return }
  @company.play(move)
  @journal.record(move)
  @saved.set(@journal)
}

fn load() {
  @journal = @saved.value
  @company = @journal.replay()
}
