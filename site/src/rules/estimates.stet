// What average weather would do to the queue if the player changed nothing. It never reads the
// almanac.
import ./dates { Week, Weekend, closing_week, month_of, weekend_of }
import ./game { Game }
import ./ledger { is_in_order }
import ./odds { parts_per_seat, seat_parts_by_month, to_parts, to_whole }
import ./vouchers { Voucher }

part shortfall

pub data Estimate {
  // The passengers who'd be waiting after each week that's still to come.
  backlog: List<Int>,
  // The seats that there would be before a voucher that's sold this week expires.
  seats: Int,
  // How many of those who are waiting now would be refunded.
  at_risk: Int,
  // The places in the book of all who are waiting now and can't be seated in full.
  unseated: List<Size>,
  // How many of those waiting have no free weekend left, whatever the weather.
  stranded: Int,
  // How many of those who are yet to buy would be refunded.
  at_risk_later: Int,
}

// Averages come in fractions, so a part of a batch may fly. `parts` is what hasn't yet.
type Batch { parts: Size, free: List<Weekend>, expires_on: Week }

fn Batch.can_come(self, week: Week) -> Bool { week <= @expires_on and @free.has(weekend_of(week)) }

pub fn estimate_for(company: Game) -> Estimate {
  // No seat is counted on for someone who has no free weekend left.
  claim result.stranded == company.book.waiting().count(it => not it.is_good_from(company.week))
  claim result.at_risk >= result.stranded

  // Each weekend's seats go down the queue to those who can come, and all left short are named.
  spec book = company.book.vouchers
  spec supply = Supply { first_week: company.week, seats: seat_parts_by_month(company) }
  claim every place in 0..book.size {
    result.unseated.has(place) == falls_short(book, supply, place)
  }

  claim every place in result.unseated { place < book.size }
  claim is_in_order(result.unseated)
  claim seat_parts_by_month(company) returns _

  (monthly_seats, waiting) = (seat_parts_by_month(company), company.book.waiting())

  // `holders` has a batch for each waiting voucher, and `future_buyers` one for each week's sales.
  var holders =
    waiting.map(it => Batch { parts: parts_per_seat, free: it.free, expires_on: it.expires_on })
  var future_buyers = List<Batch>(), backlog = List<Int>(), seats = 0
  for week in company.week..closing_week + 1 {
    invariant every i, voucher in waiting {
      holders[i].free == voucher.free
        and holders[i].expires_on == voucher.expires_on
        and (voucher.is_good_from(company.week) or holders[i].parts == parts_per_seat)
    }

    invariant every i in 0..waiting.size {
      holders[i].parts == unseated_parts(waiting, supply, week, i)
    }

    prove every i in 0..waiting.size {
      parts_wanted(holders[..i], week) == wanted_ahead(waiting, supply, week, i)
    } by {
      queue_wants_as_the_book_does(waiting, holders, supply, week, i)
    }

    weekend_seats = monthly_seats[Int(month_of(week))]
    if week <= company.offer.expiry(company.week) { seats += weekend_seats }
    spare_seats = serve(edit holders, week, weekend_seats)
    _ = serve(edit future_buyers, week, spare_seats)

    // Those who are yet to buy are taken to be free on any weekend.
    future_buyers.push(Batch {
      parts: to_parts(company.expected_sales(week)),
      free: Weekend.all,
      expires_on: company.offer.expiry(week),
    })

    backlog.push(to_whole(waiting_after(holders, week) + waiting_after(future_buyers, week)))
  }

  proof stranded_stay_whole(waiting, holders, company.week)

  // The claims are about the whole book, and `holders` only has those who are waiting.
  prove every place in 0..book.size {
    if book[place].is_waiting() {
      falls_short(book, supply, place)
        == (holders[book[..place].count(it => it.is_waiting())].parts > 0)
    }
  } by {
    only_the_waiting_count(book, supply, closing_week + 1, place)
  }

  // Every voucher has expired by now, so all that hasn't flown is refunded.
  Estimate {
    backlog,
    seats: to_whole(seats),
    at_risk: to_whole(holders.sum(it => it.parts)),
    unseated: places_left_over(company.book.vouchers, holders),
    stranded: waiting.count(it => not it.has_weekend_left(company.week)),
    at_risk_later: to_whole(future_buyers.sum(it => it.parts)),
  }
}

// The parts that have neither flown nor expired once this week is over.
fn waiting_after(queue: [Batch], week: Week) -> Int {
  queue.sum(it => if it.expires_on > week { it.parts } else { 0 })
}

// Gives a weekend's seats to those who can come, from the front, and returns the parts left over.
fn serve(edit queue: [Batch], week: Week, seat_parts: Size) -> Size {
  claim every i, before in old queue {
    queue[i] == Batch { ..before, parts: queue[i].parts }
      and (before.can_come(week) or queue[i].parts == before.parts)
  }

  claim every i, before in old queue {
    if before.can_come(week) {
      queue[i].parts
        == max(0, before.parts - max(0, seat_parts - parts_wanted((old queue)[..i], week)))
    }
  }

  var left = seat_parts
  for at, edit batch in queue {
    invariant left == max(0, seat_parts - parts_wanted((old queue)[..at], week))

    if left == 0 { break }
    if batch.parts == 0 or not batch.can_come(week) { continue }
    taken = min(batch.parts, left)
    batch.parts -= taken
    left -= taken
  }

  left
}

// `holders` has a batch for each of the book's waiting vouchers.
fn places_left_over(book: [Voucher], holders: [Batch]) -> List<Size> {
  claim every place in 0..book.size {
    in_queue = book[..place].count(it => it.is_waiting())
    result.has(place)
      == (book[place].is_waiting() and in_queue < holders.size and holders[in_queue].parts > 0)
  }

  claim every place in result { place < book.size }
  claim is_in_order(result)

  var places = List<Size>(), in_queue = 0
  for place, voucher in book {
    invariant in_queue == book[..place].count(it => it.is_waiting())

    if not voucher.is_waiting() { continue }
    if holders[in_queue].parts > 0 { places.push(place) }
    in_queue += 1
  }

  places
}
