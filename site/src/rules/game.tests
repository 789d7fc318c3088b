import ./moves { idle, played, shut_shop, weekends }
import ./samples
import ./shop { Validity }

pub fn with_cash(game: Game, cash: Size) -> Game { Game { ..game, cash } }

pub fn with_book(game: Game, book: Ledger) -> Game { Game { ..game, book } }

test "the company opens with a cow, a pilot and sixteen promises" {
  game = Game(1)
  expect (game.herd, game.pilots, game.book.tally().waiting) == ([:cow], 1, 16)
  expect game.worth() == 12_000 + 10_800 - 16 * 200
}

test "a weekend pays wages, upkeep and gas" {
  game = played(shut_shop + [:fly])
  expect game.cash == 12_000 - 260 - 90 - 2 * 260
}

// All eight balloons with a pilot each, and 300 more passengers, before the fine opening weekend.
fn whole_herd() -> Game {
  var game = Game { ..Game(1), cash: 200_000 }
  for balloon in Balloon.all {
    game.play(:buy(balloon))
    game.play(:hire)
  }

  for _ in 0..300 { game.book.sell(samples.voucher(80, sold_on: 11)) }
  game
}

test "each flight pays for its own balloon's gas, and a grounded balloon pays for none" {
  var game = whole_herd()
  game.play(:fly)

  // Sunday's six knots are too much for Morag, whose gas is the £400.
  gas = 400 + 350 + 260 + 260 + 240 + 200 + 300 + 220
  expect game.history[0].logs.map(it => it.flights().size) == [8, 7]
  expect game.history[0].running_costs == 8 * 260 + 800 + gas + (gas - 400)
}

test "a balloon is bought once, if there's the cash, and sells at a loss" {
  expect played([:buy(:pig)]).herd == [:cow]
  expect played([:buy(:humbug), :buy(:humbug)]).cash == 5000
  expect played([:buy(:duck), :sell(:duck), :sell(:duck)]).cash == 12_000 - 8000 + 4800
  expect played([:sell(:cow)]).herd == [:cow]
}

test "the last pound can go on a balloon or a pilot, but nothing is sold on credit" {
  balloon = each(Balloon.all.filter(it => it != :cow))
  expect not Game { ..Game(1), cash: balloon.price - 1 }.allows(:buy(balloon))
  var game = Game { ..Game(1), cash: balloon.price }
  game.play(:buy(balloon))
  expect (game.cash, game.herd.size) == (0, 2)
  expect game.allows(:sell(balloon)) and game.allows(:dismiss) and game.allows(:fly)
  expect Game { ..game, cash: 1500 }.allows(:hire) and not Game { ..game, cash: 1499 }.allows(:hire)
}

test "a pilot is only hired for a balloon that has none" {
  expect played([:hire]).pilots == 1
  game = played([:buy(:duck), :hire, :hire])
  expect (game.pilots, game.cash, game.weekly_overhead()) == (2, 2500, 2 * 260 + 90 + 60)
  expect played([:dismiss, :dismiss]).pilots == 0
}

test "an expired voucher costs what was paid for it, and an apology" {
  game = played([:dismiss, :set_offer(Offer { price: 300, is_on_sale: false })] + weekends(45))
  expect game.report(55)?.refunded == 0
  expect game.report(56)?.refund_costs == 4 * (200 + 48 * 3)
}

test "a company that runs out of cash is bust, and can do no more" {
  game = played([:buy(:duck), :hire] + shut_shop + weekends(30))
  expect game.stage == :bust and game.history.count(it => it.cash < 0) == 1
  expect not game.allows(:sell(:duck))
}

// Humbug's £7,000, 12 weeks at £90 and 28 at £140 come to the opening £12,000.
test "a weekend that leaves exactly £0 isn't ruin" {
  var game = played(idle + weekends(12) + [:buy(:humbug)] + weekends(28))
  expect (game.cash, game.stage) == (0, :trading)
  game.play(:fly)
  expect (game.cash, game.stage) == (-140, :bust)
}

// An idle company pays £90 for each of 124 weeks, and refunds sixteen vouchers at £344. Here it
// also has to refund one at closing, which leaves it with `cash`.
fn closing_with(cash: Int) -> Game {
  var game = played(idle)
  price = 20_000 - 124 * 90 - 16 * 344 - 124 * 3 - cash
  game.cash = 20_000
  game.book.sell(samples.voucher(80, sold_on: 11, expires_on: closing_week, price: price))
  for _ in 0..124 { game.play(:fly) }
  game
}

test "at closing, the herd can cover an overdraft to the last pound" {
  (cash, stage) = each((-10_800, Stage.retired), (-10_801, Stage.bust))
  game = closing_with(cash)
  expect (game.history.size, game.cash, game.stage) == (124, cash, stage)
}

test "nobody is left waiting when the company retires" {
  game = played(weekends(130))
  expect (game.stage, game.history.size, game.book.tally().waiting) == (:retired, 124, 0)
}

// Some 60 people come to this shop each week, so a share that's out by a sixth would be ten sales.
test "up to closing, on any terms, the shop sells on average what it expects to" {
  offer = Offer { price: 100, validity: each(Validity.all) }
  week = each(closing_week - 5..=closing_week)
  game = Game { ..Game(1), week, offer, herd: Balloon.all, pilots: 0 }
  var sold = 0
  for seed in 0..200 {
    var trial = Game { ..game, seed }
    trial.play(:fly)
    sold += trial.book.vouchers.size - game.book.vouchers.size
  }

  expect (F64(sold) / 200.0 - game.expected_sales(week)).abs() < 2.0
}

test "the reports agree with the ledger, whatever the player does" (seed: Int, moves: List<Move>) {
  game = played(moves.flat_map(move => [move, Move.fly]), seed: seed)
  sold = game.book.vouchers
  expect game.history.sum(it => it.flown()) == sold.count(it => it.is_flown())
  expect game.history.sum(it => it.takings) == sold.sum(it => it.price) - 16 * 200
  expired = sold.filter(it => it.status is :expired(_))
  expect game.history.sum(it => it.refund_costs)
    == expired.sum(it => it.price + 3 * (it.expires_on - it.sold_on))
  buy_backs = sold.sum(it => if it.status is :bought_back(week) {
    it.price + 3 * (week - it.sold_on) + 100
  } else {
    0
  })

  expect game.history.sum(it => it.remedy_costs)
    == buy_backs + 20 * sold.count(it => it.is_extended)
  expect game.book.waiting().all(it => it.expires_on >= game.week)
  expect Set.of(game.herd).size == game.herd.size
}

test "a lone pilot takes the most appealing balloon" {
  saturday = played([:buy(:humbug), :fly]).history[0].logs[0]
  expect saturday.flights().map(it => it.balloon) == [:cow]
}
