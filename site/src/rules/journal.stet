// A game is saved as its seed and its moves. Loading plays them again, so a saved game can never
// hold anything that the rules wouldn't allow.
import json { Json }
import ./game { Game, Move }

pub data Journal { seed: Int, moves: List<Move> = [] }
pub Journal is Json

// Dragging the price makes many offers in a row, and only the last of them matters.
pub fn Journal.record(edit self, move: Move) {
  if move is :set_offer(_) and @moves.last() is some(:set_offer(_)) { _ = @moves.pop() }
  @moves.push(move)
}

pub fn Journal.replay(self) -> Game {
  var company = Game(@seed)
  for move in @moves { company.play(move) }
  company
}

test "a saved game comes back just as it was" (seed: Int, moves: List<Move>) {
  var journal = Journal { seed }, company = Game(seed)
  for move in moves {
    journal.record(move)
    company.play(move)
  }

  expect json.decode<Journal>(json.encode(journal)).replay() == company
}
