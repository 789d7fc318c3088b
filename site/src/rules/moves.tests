// Lists of moves for any test to build a game from, as in `idle + weekends(46) + [:hire]`.
import ./balloons { Balloon }
import ./game { Game, Move }
import ./journal { Journal }
import ./shop { Offer, Price, Validity }

// The company after these moves. Seed 1 is the weather of everyone's first game.
pub fn played(moves: List<Move>, seed: Int = 1) -> Game { Journal { seed, moves }.replay() }

pub fn weekends(count: Size) -> List<Move> { List.filled(count, Move.fly) }

// Puts vouchers on sale. Whichever term is left out is as it was at the opening.
pub fn terms(price: Price = 200, validity: Validity = :year) -> List<Move> {
  [:set_offer(Offer { price, validity })]
}

pub const shut_shop: List<Move> = [:set_offer(Offer { is_on_sale: false })]

// With no pilot and no sales, the company pays £90 a week, and its sixteen vouchers run out.
pub const idle: List<Move> = [Move.dismiss] + shut_shop

// The gauge is red after these, since too many in the queue can only come on a 2nd weekend.
pub const bunched_queue: List<Move> = terms(price: 300, validity: :year_and_half) + weekends(104)

// Flies each count of weekends, and then buys that balloon and hires a pilot for it.
pub fn buying_after(waits: List<(Size, Balloon)>) -> List<Move> {
  waits.flat_map(((wait, balloon)) => weekends(wait) + [Move.buy(balloon), :hire])
}

// Sixty weekends that end with all eight balloons, and a pilot for each.
pub const growing_herd: List<Move> = buying_after([
  (4, :humbug), (10, :duck), (14, :sheep), (6, :pig), (2, :striped), (10, :elephant),
  (14, :highland),
])

// A generated game. In each stretch the player sets the terms, makes one other move, and then
// flies for a while.
pub type Weeks = Int where 0 <= it <= 30
pub data Stretch { offer: Offer, move: Move, weeks: Weeks }
pub type Stretches = List<Stretch> where it.size <= 6

// Stops short of the weekend that would end the game, since the promises panel goes with it.
pub fn moves_of(stretches: Stretches) -> List<Move> {
  moves = stretches.flat_map(it => [Move.set_offer(it.offer), it.move] + weekends(it.weeks))
  var company = Game(1)
  for count, move in moves {
    company.play(move)
    if company.stage is not :trading { return moves[..count] }
  }

  moves
}
