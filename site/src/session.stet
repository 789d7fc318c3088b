// The game that's being played on this page.
import ./rules/game { Game, Move }

pub var company = Game(1)

pub fn play(move: Move) { @company.play(move) }
