// What can be done about a promise before it's broken, and what that would cost.
import ./dates { closing_week }
import ./estimates { Estimate, Supply, estimate_for, falls_short }
import ./game { Game }
import ./gauge
import ./ledger { bought_back_just, is_in_order }
import ./odds { seat_parts_by_month }

pub const extension_fee = 20

// What a remedy's button says: how many vouchers it applies to, and the cost of them all.
pub data Quote { count: Size, cost: Int }

// It's all of them or none.
pub fn Quote.can_be_taken(self, cash: Int) -> Bool { @count > 0 and @cost <= cash }

pub fn extension_quote(company: Game) -> Quote {
  claim result.count == company.book.vouchers.count(it => it.can_be_extended(company.week))
  claim result.cost == 20 * result.count

  count = company.book.vouchers.count(it => it.can_be_extended(company.week))
  Quote { count, cost: count * extension_fee }
}

// Nobody is bought back unless the gauge is red. `estimate` is the company's own.
pub fn places_to_buy_back(company: Game, estimate: Estimate) -> List<Size> {
  claim every place, voucher in company.book.vouchers {
    is_due_soon = voucher.status is :waiting and voucher.expires_on <= company.week + 3
    result.has(place) == (estimate.at_risk > 0 and estimate.unseated.has(place) and not is_due_soon)
  }

  claim if is_in_order(estimate.unseated) { is_in_order(result) }

  if not gauge.is_red(estimate) { return [] }
  estimate.unseated.filter(place => not company.book.vouchers[place].is_due_soon(company.week))
}

pub fn buy_back_quote(company: Game, estimate: Estimate) -> Quote {
  spec chosen = places_to_buy_back(company, estimate)
  claim result.count == chosen.size
  claim result.cost
    == chosen.sum(place => company.book.vouchers[place].due_if_bought_back(company.week))

  places = places_to_buy_back(company, estimate)
  cost = places.sum(place => company.book.vouchers[place].buy_back_cost(company.week))
  Quote { count: places.size, cost }
}

// Everyone whom the estimate can't seat in full is due soon.
pub spec fn seats_all_who_can_wait(company: Game, estimate: Estimate) -> Bool {
  every place in estimate.unseated { company.book.vouchers[place].expires_on <= company.week + 3 }
}

pub proof fn buying_back_is_enough(before: Game, estimate: Estimate, after: Game) {
  require identical(
    (after.herd, after.pilots, after.week),
    (before.herd, before.pilots, before.week),
  )
  require estimate_for(before) returns _
    and identical(estimate_for(before), estimate)
    and estimate.at_risk > 0
  require seat_parts_by_month(before) returns _
  require bought_back_just(
    before.book.vouchers,
    after.book.vouchers,
    places_to_buy_back(before, estimate),
    before.week,
  )
  claim if estimate_for(after) returns now { seats_all_who_can_wait(after, now) }

  spec supply = Supply { first_week: before.week, seats: seat_parts_by_month(before) }
  prove every place in 0..after.book.vouchers.size {
    if falls_short(after.book.vouchers, supply, place) {
      falls_short(before.book.vouchers, supply, place)
    }
  } by {
    estimates.leaving_harms_nobody(
      before.book.vouchers,
      after.book.vouchers,
      supply,
      closing_week + 1,
      place,
    )
  }
}
