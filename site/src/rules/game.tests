fn after(moves: [Move], seed: Int = 1) -> Game {
  var game = Game(seed)
  for move in moves { game.play(move) }
  game
}

test "the company opens with a cow, a pilot and sixteen promises" {
  game = Game(1)
  expect (game.herd, game.pilots, game.book.tally().waiting) == ([:cow], 1, 16)
  expect game.worth() == 12_000 + 10_800 - 16 * 200
}

test "a weekend pays wages, upkeep and gas" {
  game = after([:set_offer(Offer { is_on_sale: false }), :fly])
  expect game.cash == 12_000 - 260 - 90 - 2 * 260
}

test "a balloon is bought once, if there's the cash, and sells at a loss" {
  expect after([:buy(:pig)]).herd == [:cow]
  expect after([:buy(:humbug), :buy(:humbug)]).cash == 5000
  expect after([:buy(:duck), :sell(:duck), :sell(:duck)]).cash == 12_000 - 8000 + 4800
  expect after([:sell(:cow)]).herd == [:cow]
}

test "a pilot is only hired for a balloon that has none" {
  expect after([:hire]).pilots == 1
  game = after([:buy(:duck), :hire, :hire])
  expect (game.pilots, game.cash, game.weekly_overhead()) == (2, 2500, 2 * 260 + 90 + 60)
  expect after([:dismiss, :dismiss]).pilots == 0
}

test "an expired voucher costs what was paid for it, and an apology" {
  closed: List<Move> = [:dismiss, :set_offer(Offer { price: 300, is_on_sale: false })]
  game = after(closed + List.filled(45, Move.fly))
  expect game.report(55)?.refunded == 0
  expect game.report(56)?.refund_costs == 4 * (200 + 48 * 3)
}

test "a company that runs out of cash is bust, and can do no more" {
  idle: List<Move> = [:buy(:duck), :hire, :set_offer(Offer { is_on_sale: false })]
  game = after(idle + List.filled(30, Move.fly))
  expect game.stage == :bust and game.history.count(it => it.cash < 0) == 1
  expect not game.allows(:sell(:duck))
}

test "nobody is left waiting when the company retires" {
  game = after(List.filled(130, Move.fly))
  expect (game.stage, game.history.size, game.book.tally().waiting) == (:retired, 124, 0)
}

test "the reports agree with the ledger, whatever the player does" (seed: Int, moves: List<Move>) {
  game = after(moves.flat_map(move => [move, Move.fly]), seed: seed)
  sold = game.book.vouchers
  expect game.history.sum(it => it.flown()) == sold.count(it => it.is_flown())
  expect game.history.sum(it => it.takings) == sold.sum(it => it.price) - 16 * 200
  expect game.history.sum(it => it.refund_costs)
    == sold.filter(it => it.is_refunded()).sum(it => it.price + 3 * (it.expires_on - it.sold_on))
  expect game.book.waiting().all(it => it.expires_on >= game.week)
  expect Set.of(game.herd).size == game.herd.size
}

test "a lone pilot takes the most appealing balloon" {
  saturday = after([:buy(:humbug), :fly]).history[0].logs[0]
  expect saturday.flights().map(it => it.balloon) == [:cow]
}
