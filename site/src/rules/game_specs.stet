// What each move has to do, in the words of Game.play's claims. None of this is run. Each function
// compares the company with how it was `before` the move. The top of game.stet says why they spell
// out their numbers.
part of game

// The new report has the whole herd, and shows that every balloon and pilot was put to work.
spec fn Game.flew_all_it_could(self, before: Game) -> Bool {
  report = @history[before.history.size]
  report.herd == @herd and every log in report.logs { log.flew_all_it_could(@herd, @pilots) }
}

// The new report's figures agree with the book and the logs, and explain all the change in cash.
spec fn Game.accounts_for_week(self, before: Game) -> Bool {
  report = @history.last() else return false
  book = @book.vouchers
  overhead = @pilots * weekly_wage + @herd.sum(it => it.upkeep)
  report.counts_sales(book, before.book.vouchers.size, @offer)
    and report.counts_refunds(book)
    and report.waiting == book.count(it => it.status is :waiting)
    and report.running_costs == overhead + report.logs.sum(log => log.gas_due())
    and @cash == before.cash + report.takings - report.refund_costs - report.running_costs
    and report.cash == @cash
    and (report.remedy_costs, @remedy_costs) == (before.remedy_costs, 0)
}

// The shop sold to every buyer who has a weekend to fly, just as they asked, and to nobody else.
spec fn Game.sold_to_all_who_can_come(self, before: Game) -> Bool {
  @book.vouchers[before.book.vouchers.size..]
    == before.orders().filter(it => it.is_good_from(it.sold_on))
}

// The reporter rides only if invited, and there's a story only if there's a ride.
spec fn Game.gave_reporter_due(self, before: Game) -> Bool {
  report = @history.last() else return false
  has_right_ride = if before.is_reporter_invited {
    is_first_with_room(report.reporter_ride, report.logs, @book.vouchers)
  } else {
    report.reporter_ride is none
  }

  has_right_ride
    and report.reviews.count(it => it is :story)
      == if report.reporter_ride is none { 0 } else { 40 }
}

// No basket was overloaded, counting the reporter.
spec fn Game.overloaded_no_basket(self, before: Game) -> Bool {
  report = @history[before.history.size]
  overloads_no_basket(report.reporter_ride, report.logs, @book.vouchers)
}

// Each voucher that a remedy changed was paid for once, and no other was.
spec fn Game.paid_for_remedy(self, before: Game) -> Bool {
  before.cash - @cash
    == ledger.spent_on_remedies(@book.vouchers) - ledger.spent_on_remedies(before.book.vouchers)
}

// A move other than a weekend did just what it says, and only a remedy touched the vouchers.
spec fn Game.follows_from(self, before: Game, move: Move) -> Bool {
  gain = match move {
    :buy(balloon) => -balloon.price
    :sell(balloon) => balloon.resale()
    :hire => -hiring_fee
    else => 0
  }

  remedy_cost = match move {
    :extend => extension_quote(before).cost
    :buy_back => buy_back_quote(before, estimate_for(before)).cost
    else => 0
  }

  has_right_book = match move {
    :extend => ledger.extended_all_it_could(before.book.vouchers, @book.vouchers, before.week)
    :buy_back => {
      places = places_to_buy_back(before, estimate_for(before))
      bought_back_just(before.book.vouchers, @book.vouchers, places, before.week)
    }
    else => identical(@book, before.book)
  }

  hired = if move is :hire { 1 } else if move is :dismiss { -1 } else { 0 }
  offer = if move is :set_offer(chosen) { chosen } else { before.offer }
  @cash == before.cash + gain - remedy_cost
    and @remedy_costs == before.remedy_costs + remedy_cost
    and @pilots == before.pilots + hired
    and @offer == offer
    and has_right_book
    and identical(@rating, before.rating)
    and every balloon: Balloon {
      @herd.has(balloon)
        == (move == :buy(balloon) or (before.herd.has(balloon) and move != :sell(balloon)))
    }
}
