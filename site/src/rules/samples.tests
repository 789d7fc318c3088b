// Values for the tests of the rules.
import ./balloons { Balloon, Launch, permit }
import ./dates { Week, Weekend }
import ./game { Game, Move }
import ./ledger { Ledger }
import ./shop { Offer }
import ./vouchers { Voucher, Weight }
import ./weather { Celsius, Knots, Morning }

pub fn voucher(
  weight: Weight,
  sold_on: Week = 0,
  expires_on: Week = 99,
  price: Int = 200,
) -> Voucher {
  Voucher { weight, free: Weekend.all, price, sold_on, expires_on }
}

pub fn morning(wind: Knots = 3, temperature: Celsius = 10, is_wet: Bool = false) -> Morning {
  Morning { week: 12, day: :saturday, wind, temperature, is_wet }
}

pub fn launch(balloon: Balloon, temperature: Celsius = 10) -> Launch {
  permit(balloon, morning(temperature: temperature)) else panic("the morning is calm")
}

pub fn ledger_of(sold: [Voucher]) -> Ledger {
  var ledger = Ledger()
  for one in sold { ledger.sell(one) }
  ledger
}

// The player sets the terms, makes one other move, and then flies for a while.
pub type Weeks = Int where 0 <= it <= 30
pub data Stretch { offer: Offer, move: Move, weeks: Weeks }
pub type Stretches = List<Stretch> where it.size <= 6

// Stops short of the weekend that would end the game, since the panel goes with it.
pub fn moves_of(stretches: Stretches) -> List<Move> {
  moves =
    stretches.flat_map(it => [Move.set_offer(it.offer), it.move] + List.filled(it.weeks, Move.fly))
  var company = Game(1)
  for played, move in moves {
    company.play(move)
    if company.stage is not :trading { return moves[..played] }
  }

  moves
}
