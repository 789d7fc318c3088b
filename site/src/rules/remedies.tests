import ./advice { is_short_of_cash }
import ./dates { closing_week }
import ./estimates { estimate_for }
import ./game { Move, with_book, with_cash }
import ./moves { Stretches, idle, moves_of, played, terms, weekends }
import ./samples { ledger_of, voucher }
import ./shop { Validity }
import ./vouchers { Voucher }

test "an extension is for those due on the next four weekends, and is only given once" {
  // The game opens in week 12.
  book = ledger_of([16, 12, 15].map(week => voucher(80, expires_on: week)))
  var company = with_book(played(idle), book)
  expect extension_quote(company) == Quote { count: 2, cost: 40 }
  company.play(:extend)
  expect company.book.vouchers.map(it => (it.expires_on, it.is_extended))
    == [(16, false), (24, true), (27, true)]
  expect company.cash == 12_000 - 40

  for _ in 0..12 { company.play(:fly) }
  expect company.book.waiting().count(it => it.is_due_soon(company.week)) == 2
  expect not company.allows(:extend)
}

test "an extension stops at closing, and has to gain a weekend on which its holder is free" {
  late = Voucher { ..voucher(80, expires_on: closing_week - 2), free: [:first, :third] }
  expect late.can_be_extended(closing_week - 2) and late.extended().expires_on == closing_week
  expect not Voucher { ..late, expires_on: closing_week - 1 }.can_be_extended(closing_week - 2)
  expect not voucher(80, expires_on: closing_week).can_be_extended(closing_week)
}

test "the last pound can go on extensions, but it's all of them or none" {
  company = played(idle + weekends(46))
  var short = with_cash(company, 159), enough = with_cash(company, 160)
  short.play(:extend)
  enough.play(:extend)
  expect short == with_cash(company, 159)
  expect (enough.cash, enough.stage) == (0, :trading)
}

test "the cash warning and the apology follow the new date" {
  var company = with_cash(played(idle + weekends(46)), 1000)
  expect is_short_of_cash(company)
  company.play(:extend)
  expect not is_short_of_cash(company)

  later = played(idle + weekends(46) + [:extend] + weekends(13))
  expect later.history[46..].map(it => it.refund_costs) == List.filled(12, 0) + [4 * 380]
}

test "an extended voucher keeps its place ahead of later sales" {
  book = ledger_of([voucher(80, expires_on: 12)] + List.filled(20, voucher(80, sold_on: 5)))
  var company = with_book(Game(1), book)
  company.play(:extend)
  company.play(:fly)
  expect company.history[0].logs[0].outings[0].passengers[0] == 0
}

fn quote_now(company: Game) -> Quote { buy_back_quote(company, estimate_for(company)) }

test "a buy-back leaves those who are due soon, and its holders neither fly nor write a review" {
  book = ledger_of([15, 16].map(week => voucher(80, sold_on: 2, expires_on: week, price: 250)))
  var company = with_book(played(idle), book)
  expect quote_now(company) == Quote { count: 1, cost: 250 + 3 * 10 + 100 }
  company.play(:buy_back)
  expect company.book.vouchers.map(it => it.status) == [:waiting, :bought_back(12)]
  expect company.cash == 12_000 - 380 and not company.allows(:buy_back)

  company.play(:hire)
  for _ in 0..30 { company.play(:fly) }
  expect company.book.vouchers[1].status == :bought_back(12)
  expect company.history.flat_map(it => it.reviews) == [:delighted]
  expect company.history.all(it => (it.refunded, it.refund_costs) == (0, 0))
}

test "nobody is bought back unless the gauge is red, even one who's short of a whole seat" {
  // There are 47.7 seats for these 48.
  company = played(terms(price: 220, validity: :season) + weekends(23))
  estimate = estimate_for(company)
  expect estimate.at_risk == 0
  expect estimate.unseated.any(it => not company.book.vouchers[it].is_due_soon(company.week))
  expect not company.allows(:buy_back)
}

test "the last pound can go on a buy-back, but it's all of them or none" {
  company = played(idle + weekends(46) + [:extend])
  var short = with_cash(company, 3539), enough = with_cash(company, 3540)
  short.play(:buy_back)
  enough.play(:buy_back)
  expect short == with_cash(company, 3539)
  expect (enough.cash, enough.stage, enough.book.tally().waiting) == (0, :trading, 0)
}

// A slow model of README.md's rules for Extend and Buy back, which takes a voucher at a time. It
// returns the book after the remedy, and the cost.
fn slow_remedy(company: Game, move: Move) -> (List<Voucher>, Int) {
  (week, estimate) = (company.week, estimate_for(company))
  var book = copy company.book.vouchers, cost = 0
  for place, was in company.book.vouchers {
    if was.status is not :waiting { continue }
    is_due_soon = [week, week + 1, week + 2, week + 3].has(was.expires_on)
    gained = List.filled_by(12, it => was.expires_on + 1 + it).filter(it => it <= 135)
    gains_a_free_weekend = gained.any(later => was.free.any(it => Int(it) == later % 4))
    if move is :extend and is_due_soon and not was.is_extended and gains_a_free_weekend {
      book[place] = Voucher { ..was, expires_on: was.expires_on + gained.size, is_extended: true }
      cost += 20
    }

    if move is :buy_back
        and estimate.at_risk > 0
        and not is_due_soon
        and estimate.unseated.has(place) {
      book[place].status = :bought_back(week)
      cost += was.price + 3 * (week - was.sold_on) + 100
    }
  }

  (book, cost)
}

fn expect_slow_remedy(before: Game, move: Move) {
  (book, cost) = slow_remedy(before, move)
  quote = if move is :extend { extension_quote(before) } else { quote_now(before) }
  changed = List.filled_by(book.size, it => book[it] != before.book.vouchers[it]).count(it => it)
  expect quote == Quote { count: changed, cost }

  var after = copy before
  after.play(move)
  if cost == 0 or cost > before.cash {
    expect after == before
    return
  }

  expect (after.book.vouchers, after.cash, after.rating)
    == (book, before.cash - cost, before.rating)
  if move is :buy_back {
    expect estimate_for(after).unseated.all(place => book[place].expires_on < after.week + 4)
  }
}

test "in any game, a remedy changes the vouchers that its rule names, for the price on its button" (
  stretches: Stretches,
) {
  company = played(moves_of(stretches))
  for move in [Move.extend, :buy_back] { expect_slow_remedy(company, move) }
}

test "both remedies are right in every week of a game that uses them, on any terms" {
  var company = played(terms(validity: each(Validity.all)))
  while company.stage is :trading {
    for move in [Move.extend, :buy_back] { expect_slow_remedy(company, move) }
    if company.week % 3 == 0 { company.play(:extend) }
    if company.week % 40 == 0 { company.play(:buy_back) }
    company.play(:fly)
  }

  expect company.history.size == 124 and company.history.any(it => it.remedy_costs > 0)
}
