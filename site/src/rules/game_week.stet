// What happens when a weekend is flown, a step at a time.
part of game

fn Game.run_week(edit self) {
  claim @accounts_for_week(old self)
  claim @sold_to_all_who_can_come(old self)
  claim @gave_reporter_due(old self)
  claim @overloaded_no_basket(old self)
  claim keeps_its_word(old @book.vouchers, @book.vouchers)
  claim buys_none_back(old @book.vouchers, @book.vouchers)

  // Game's claims don't hold in the middle of a week, so its methods are all called first, and
  // each step gets just the fields that it needs.
  (start, orders, auction_value) = (@start_of_week(), @orders(), @herd_value())
  trade = fly_sell_and_refund(edit @book, @herd, @pilots, @almanac[@week].mornings, orders)
  ride = seat_reporter(edit @is_reporter_invited, trade.logs, @book.vouchers)
  written = written_in(@week, @book.vouchers, ride is not none)
  @rating = rating_after(@rating, written)
  report = do_accounts(start, trade, ride, written)

  // The earlier weeks' records are still right, and the reporter has overloaded no basket.
  proof records.history_stays_right(
    @history,
    old @book.vouchers,
    @book.vouchers,
    records.last_turn(@week - 1),
  )
  proof reporter.everyone_fits(ride, report.logs, @book.vouchers, @herd, @pilots)

  @cash = report.cash
  @remedy_costs = 0
  @history.push(report)
  @stage = stage_after(@week, @cash, auction_value)
  @week += 1
}

// What a week's accounts need to know of the company as the week began.
data WeekStart {
  week: Week,
  herd: List<Balloon>,
  price: Int,
  overhead: Int,
  remedy_costs: Int,
  cash: Int,
}

fn Game.start_of_week(self) -> WeekStart {
  WeekStart {
    week: @week,
    herd: @herd,
    price: @offer.price,
    overhead: @weekly_overhead(),
    remedy_costs: @remedy_costs,
    cash: @cash,
  }
}

// What a week did to the voucher book.
data Trade { logs: List<FlightLog>, sold: Size, refunded: Size, refund_costs: Int, waiting: Int }

// Flying comes before refunds, so that a voucher is still good on its last weekend.
fn fly_sell_and_refund(
  edit book: Ledger,
  herd: [Balloon],
  pilots: Size,
  mornings: [Morning],
  orders: [Voucher],
) -> Trade {
  proved require mornings.size == 2 and weather.is_weekend(mornings, mornings[0].week)
  proved require is_in_launch_order(herd)
  proved require records.ends_before(book.vouchers, records.first_turn(mornings[0]))
  proved require every order in orders {
    order.status is :waiting and order.sold_on == mornings[0].week
  }

  claim every log in result.logs { records.is_log_right(log, book.vouchers) }

  week = mornings[0].week
  logs = fly_weekend(edit book, herd, pilots, mornings)
  spec after_flying = book.vouchers
  sold = sell_vouchers(edit book, orders)

  // Nothing has expired in this week yet, so the refunds that follow are all of the week's.
  prove every voucher in book.vouchers { voucher.status != :expired(week) }
  prove ledger.refunds_in(book.vouchers, week) == 0
  prove ledger.paid_back_in(book.vouchers, week) == 0
  refunded = book.refund_expiring(week)

  // The sales and the refunds came after both mornings, so they leave those logs right.
  prove every log in logs { records.is_log_right(log, book.vouchers) } by {
    records.log_stays_right(log, after_flying, book.vouchers, records.last_turn(week))
  }

  Trade {
    logs,
    sold,
    refunded: refunded.size,
    refund_costs: book.refund_total(refunded),
    waiting: book.tally().waiting,
  }
}

// A buyer who could never come is turned away, and nobody takes their place.
fn sell_vouchers(edit book: Ledger, orders: [Voucher]) -> Size {
  claim book.vouchers == old book.vouchers + orders.filter(it => it.is_good_from(it.sold_on))
  claim book.vouchers.size == old book.vouchers.size + result

  accepted = orders.filter(it => it.has_weekend_left(it.sold_on))
  for order in accepted { book.sell(order) }
  accepted.size
}

// An invitation stands until the reporter has had a ride.
fn seat_reporter(edit is_invited: Bool, logs: [FlightLog], book: [Voucher]) -> Ride? {
  if not is_invited { return none }
  ride = find_ride(logs, book)
  if ride is not none { is_invited = false }
  ride
}

fn do_accounts(
  take start: WeekStart,
  take trade: Trade,
  reporter_ride: Ride?,
  take reviews: List<Review>,
) -> Report {
  takings = trade.sold * start.price
  running_costs = start.overhead + gas_burnt(trade.logs)
  Report {
    week: start.week,
    herd: take start.herd,
    logs: take trade.logs,
    reporter_ride,
    reviews,
    sold: trade.sold,
    refunded: trade.refunded,
    waiting: trade.waiting,
    takings,
    refund_costs: trade.refund_costs,
    running_costs,
    remedy_costs: start.remedy_costs,
    cash: start.cash + takings - trade.refund_costs - running_costs,
  }
}

// At closing the herd goes to auction, so it can pay for the last refunds.
fn stage_after(week: Week, cash: Int, auction_value: Int) -> Stage {
  if week >= closing_week {
    return if cash + auction_value < 0 { :bust } else { :retired }
  }

  if cash < 0 { :bust } else { :trading }
}
