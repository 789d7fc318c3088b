// The company, and the moves that the player can make with it.
//
// Many claims, here and in the other rules, spell out a number where the code has a name: 48 weeks
// to a year, 70 kg for the reporter, 40 reviews for the story. That's on purpose, so leave them. If
// a claim used the code's constant, or `year_of`, it would share any slip there, and hold.
import random
import ./balloons { Balloon, is_in_launch_order }
import ./dates { Week, closing_week, opening_week, year_of }
import ./estimates { estimate_for }
import ./flights { FlightLog, fly_weekend, gas_burnt }
import ./ledger { Ledger, bought_back_just, buys_none_back, keeps_its_word, only_extended }
import ./records
import ./remedies { buy_back_quote, extension_quote, places_to_buy_back }
import ./reporter { Ride, find_ride, is_first_with_room, overloads_no_basket }
import ./reports { Report }
import ./reviews { Review, opening_rating, rating_after, written_in }
import ./shop { Offer }
import ./vouchers { Voucher }
import ./weather { Morning, Weather }

part game_specs, game_week

pub const opening_cash = 12_000
pub const hiring_fee = 1500
pub const weekly_wage = 260

// Four vouchers a week were sold in the month before opening.
const advance_weeks = 4
const advance_sales = 4

pub type Move =
  | set_offer(Offer)
  | buy(Balloon)
  | sell(Balloon)
  | hire
  | dismiss
  | fly
  | extend
  | buy_back
  | invite_reporter

pub type Stage = trading | retired | bust

// `week` is the one that's about to be played, and `remedy_costs` is what has been spent on
// extensions and buy-backs since the last one. `invited_years` has the year of each invitation to
// the reporter, and `is_reporter_invited` says that the latest still stands.
pub type Game {
  pub readonly seed: Int,
  pub readonly almanac: List<Weather>,
  pub readonly week: Week = opening_week,
  pub readonly stage: Stage = :trading,
  pub readonly cash: Int = opening_cash,
  pub readonly remedy_costs: Int = 0,
  pub readonly rating: F64 = opening_rating,
  pub readonly offer: Offer = Offer {},
  pub readonly herd: List<Balloon> = [:cow],
  pub readonly pilots: Size = 1,
  pub readonly book: Ledger = Ledger(),
  pub readonly history: List<Report> = [],
  pub readonly invited_years: List<Int> = [],
  pub readonly is_reporter_invited: Bool = false,
}
  claim every method {
    keeps_its_word((old self).book.vouchers, @book.vouchers)
      or only_extended((old self).book.vouchers, @book.vouchers, (old self).week)
  }
  // There's one of each balloon at most, with the most appealing first, and always Buttercup.
  claim @herd.has(:cow) and is_in_launch_order(@herd)
  // The company is bust exactly when its cash is below zero. At closing, the herd counts too.
  claim @stage
    == if @week <= closing_week {
      if @cash < 0 { Stage.bust } else { :trading }
    } else {
      if @cash + @herd.sum(it => it.resale()) < 0 { Stage.bust } else { :retired }
    }
  // The seed alone decides the weather.
  claim @almanac == weather.almanac(@seed)
  claim every method { @seed == (old self).seed }
  // Every week so far has its report, which logs that week's two mornings in the almanac.
  claim @week == opening_week + @history.size and @week <= @almanac.size
  claim every i in 0..@history.size {
    @history[i].week == opening_week + i
      and @history[i].logs.map(log => log.morning) == @almanac[opening_week + i].mornings
  }
  // No week misses its round of refunds, so nobody is left waiting past their date or past closing.
  claim every voucher in @book.vouchers { voucher.is_up_to_date(@week) }
  // Nobody holds a voucher that could never have been flown.
  claim every voucher in @book.vouchers { voucher.is_good_from(voucher.sold_on) }
  // Every flight on record kept the seating rule, and the book agrees about who flew in it.
  claim records.is_history_right(@history, @book.vouchers)
  claim records.has_every_flight(@history, @book.vouchers)
  // Each invitation has had exactly one ride, unless it still stands, and no year has two.
  claim @invited_years.size
    == @history.count(it => it.reporter_ride is not none) + if @is_reporter_invited { 1 } else { 0 }
  claim every later in 0..@invited_years.size {
    every earlier in 0..later { @invited_years[earlier] != @invited_years[later] }
  }

pub fn Game.new(seed: Int) -> Game {
  var game = Game { seed, almanac: weather.almanac(seed) }, rng = random.stream(seed, 1)
  for week in opening_week - advance_weeks..opening_week {
    for _ in 0..advance_sales {
      voucher = shop.draw_voucher(edit rng, game.offer, week)
      proof shop.a_month_has_a_weekend_to_fly(game.offer, voucher, week)
      game.book.sell(voucher)
    }
  }

  game
}

// What it would cost to refund everyone who's waiting, before any apologies.
pub fn Game.owed(self) -> Int { @book.waiting().sum(it => it.price) }

pub fn Game.herd_value(self) -> Int { @herd.sum(it => it.resale()) }

pub fn Game.worth(self) -> Int {
  spec unflown = @book.vouchers.sum(it => if it.status is :waiting { it.price } else { 0 })
  claim result == @cash + @herd.sum(it => it.resale()) - unflown

  @cash + @herd_value() - @owed()
}

pub fn Game.weekly_overhead(self) -> Int { @pilots * weekly_wage + @herd.sum(it => it.upkeep) }

// The shop is shut in the last week, since nothing sold then could be flown.
fn Game.expected_orders(self, week: Week) -> F64 {
  if week >= closing_week { 0.0 } else { shop.demand(@offer, @herd, @rating, week) }
}

pub fn Game.expected_sales(self, week: Week) -> F64 {
  @expected_orders(week) * @offer.share_who_can_come(week)
}

// The vouchers that people ask for in the coming week, in the order that they come to the shop.
fn Game.orders(self) -> List<Voucher> {
  claim every order in result { @offer.is_source_of(order, @week) }
  claim if not result.is_empty() { @offer.is_on_sale and @week < closing_week }

  var rng = random.stream(@seed, @week), orders = List<Voucher>()
  for _ in 0..shop.draw_sales(edit rng, @expected_orders(@week)) {
    orders.push(shop.draw_voucher(edit rng, @offer, @week))
  }

  orders
}

pub fn Game.report(self, week: Int) -> read Report? {
  claim if result is some(found) { found.week == week } else { not (opening_week <= week < @week) }

  @history.get(week - opening_week)
}

// An invitation counts toward the year of the coming weekend.
pub fn Game.has_invitation_left(self) -> Bool { not @invited_years.has(year_of(@week)) }

pub fn Game.allows(self, move: Move) -> Bool {
  // A game never gets stuck, and one that's over stays over.
  claim if move is :fly | :set_offer(_) { result == (@stage is :trading) }
  claim if result { @stage is :trading }

  // A remedy is allowed exactly when it would apply to someone, and the cash covers it.
  claim if move is :extend and @stage is :trading {
    quote = extension_quote(self)
    result == (quote.count > 0 and quote.cost <= @cash)
  }

  claim if move is :buy_back and @stage is :trading {
    quote = buy_back_quote(self, estimate_for(self))
    result == (quote.count > 0 and quote.cost <= @cash)
  }

  claim if move is :invite_reporter and @stage is :trading {
    result == (not @is_reporter_invited and not @invited_years.has(@week / 48 + 1))
  }

  @stage is :trading and match move {
    :set_offer(_) | :fly => true
    :buy(balloon) => not @herd.has(balloon) and balloon.price <= @cash
    :sell(balloon) => @herd.has(balloon) and balloon != :cow
    :hire => @pilots < @herd.size and hiring_fee <= @cash
    :dismiss => @pilots > 0
    :extend => extension_quote(self).can_be_taken(@cash)
    :buy_back => buy_back_quote(self, estimate_for(self)).can_be_taken(@cash)
    :invite_reporter => not @is_reporter_invited and @has_invitation_left()
  }
}

// The longer claims are written out in game_specs.stet.
pub fn Game.play(edit self, move: Move) {
  // Every move. One that's refused changes nothing, and only a weekend can overdraw the cash.
  claim if not old @allows(move) { identical(self, old self) }
  claim if move is not :fly and old @allows(move) { @follows_from(old self, move) }
  claim if move is not :fly and old @cash >= 0 { @cash >= 0 }

  // A weekend. It adds one report, and is the only move that sells, which takes an open shop.
  spec is_weekend = move is :fly and old @stage is :trading
  claim @history.size == old @history.size + if is_weekend { 1 } else { 0 }
  claim every i in 0..old @history.size { identical(@history[i], old @history[i]) }
  claim if is_weekend { (@herd, @pilots, @offer) == old (@herd, @pilots, @offer) }
  claim if is_weekend { @flew_all_it_could(old self) }
  claim if is_weekend { @accounts_for_week(old self) }
  claim if is_weekend { @sold_to_all_who_can_come(old self) }
  claim if @book.vouchers.size > old @book.vouchers.size {
    is_weekend and @offer.is_on_sale and @week <= closing_week
  }

  // The reporter. Only its own move makes an invitation, for the year of the coming weekend.
  claim if is_weekend { @gave_reporter_due(old self) }
  claim if is_weekend { @overloaded_no_basket(old self) }
  claim if move is :invite_reporter and old @allows(move) {
    @invited_years == old @invited_years + [@week / 48 + 1]
  } else {
    @invited_years == old @invited_years
  }

  // The remedies. No other move extends a voucher or buys one back.
  claim if move is not :extend { keeps_its_word(old @book.vouchers, @book.vouchers) }
  claim if move is not :buy_back { buys_none_back(old @book.vouchers, @book.vouchers) }
  claim if move is :extend | :buy_back { @paid_for_remedy(old self) }
  claim if move is :buy_back and old @allows(move) and estimate_for(self) returns now {
    remedies.seats_all_who_can_wait(self, now)
  }

  if not @allows(move) { return }
  match move {
    :set_offer(offer) => @offer = offer
    :buy(balloon) => {
      @cash -= balloon.price
      join_herd(edit @herd, balloon)
    }
    :sell(balloon) => {
      @cash += balloon.resale()
      @herd.retain(it => it != balloon)
    }
    :hire => {
      @cash -= hiring_fee
      @pilots += 1
    }
    :dismiss => @pilots -= 1
    :fly => @run_week()
    :extend | :buy_back => @take_remedy(move)
    :invite_reporter => {
      @invited_years.push(year_of(@week))
      @is_reporter_invited = true
    }
  }
}

// Both remedies are paid for at once, and go in the next weekend's report.
fn Game.take_remedy(edit self, move: Move) {
  proved require move is :extend | :buy_back and @allows(move)
  claim if move is :buy_back and estimate_for(self) returns now {
    remedies.seats_all_who_can_wait(self, now)
  }

  cost = if move is :extend {
    quote = extension_quote(self)
    @book.extend(@week)
    quote.cost
  } else {
    estimate = estimate_for(self)
    (places, quote) = (places_to_buy_back(self, estimate), buy_back_quote(self, estimate))
    @book.buy_back(places, @week)
    quote.cost
  }

  @cash -= cost
  @remedy_costs += cost

  // A remedy comes after every flight on record, so it can't make one of their records wrong.
  proof records.history_stays_right(
    @history,
    old @book.vouchers,
    @book.vouchers,
    records.last_turn(@week - 1),
  )
  proof if move is :buy_back {
    remedies.buying_back_is_enough(old self, estimate_for(old self), self)
  }
}

fn join_herd(edit herd: List<Balloon>, balloon: Balloon) {
  proved require is_in_launch_order(herd) and not herd.has(balloon)
  claim is_in_launch_order(herd)
  claim every other: Balloon {
    herd.has(other) == (other == balloon or (old herd).has(other))
  }

  behind = herd.find_where(it => it.appeal < balloon.appeal) else herd.size
  herd.insert(behind, balloon)
}
