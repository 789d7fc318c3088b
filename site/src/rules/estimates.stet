// What average weather would bring if the player changed nothing. It never reads the almanac.
import ./balloons { Balloon }
import ./dates { Month, Week, Weekend, closing_week, month_of, weekend_of }
import ./game { Game }
import ./ledger { is_in_order }
import ./shortfall { Supply, falls_short, unseated_parts, wanted_ahead }
import ./vouchers { Voucher }
import ./weather { Celsius, Spell, climate }

const average_weight = 80.0

// A full basket usually has about this much lift that nobody is light enough to use.
const wasted_lift = 25.0

// A weekend's likely seats are always a whole number of these parts. So they add up without a
// float's error, and equal shares really tie.
pub const parts_per_seat = 56_000_000

pub fn seats_in(balloon: Balloon, temperature: Celsius) -> F64 {
  (F64(balloon.lift(temperature)) - wasted_lift) / average_weight
}

// The chance that a morning in this month is dry, and has just this wind.
fn chance_of(wind: Int, month: Month) -> F64 {
  usual = climate(month)
  var chance = 0.0
  for spell in Spell.all {
    if not (spell.least_wind <= wind - usual.extra_wind <= spell.most_wind) { continue }
    dry_chance = F64(usual.percent_of(spell) * (100 - spell.rain_percent)) / 10_000.0
    chance += dry_chance / F64(spell.most_wind - spell.least_wind + 1)
  }

  chance
}

pub fn chance_of_flying(balloon: Balloon, month: Month) -> F64 {
  var chance = 0.0
  for wind in 0..=balloon.wind_limit { chance += chance_of(wind, month) }
  chance
}

pub fn seats_a_weekend(herd: [Balloon], pilots: Size, month: Month) -> F64 {
  var seats = 0.0
  for wind in 0..=weather.strongest_wind {
    var flying = herd.filter(it => wind <= it.wind_limit)
    flying.truncate(pilots)
    seats += chance_of(wind, month) * flying.sum(it => seats_in(it, climate(month).temperature))
  }

  2.0 * seats
}

// The seats on a weekend of each month, with today's herd and pilots.
pub fn seat_parts_by_month(company: Game) -> List<Size> {
  Month.all.map(month => to_parts(seats_a_weekend(company.herd, company.pilots, month)))
}

pub data Estimate {
  // The passengers who'd be waiting after each week that's still to come.
  backlog: List<Int>,
  // The seats that there would be before a voucher that's sold this week expires.
  seats: Int,
  // How many of those who are waiting now would be refunded.
  at_risk: Int,
  // The places in the book of all who are waiting now and can't be seated in full.
  unseated: List<Size>,
  // How many of those waiting have no free weekend left, whatever the weather.
  stranded: Int,
  // How many of those who are yet to buy would be refunded.
  at_risk_later: Int,
}

// Averages come in fractions, so a part of a batch may fly. `parts` is what hasn't yet.
type Batch { parts: Size, free: List<Weekend>, expires_on: Week }

fn Batch.can_come(self, week: Week) -> Bool { week <= @expires_on and @free.has(weekend_of(week)) }

pub fn estimate_for(company: Game) -> Estimate {
  // No seat is counted on for someone who has no free weekend left.
  claim result.stranded == company.book.waiting().count(it => not it.is_good_from(company.week))
  claim result.at_risk >= result.stranded

  // Each weekend's seats go down the queue to those who can come, and all left short are named.
  spec book = company.book.vouchers
  spec supply = Supply { first_week: company.week, seats: seat_parts_by_month(company) }
  claim every place in 0..book.size {
    result.unseated.has(place) == falls_short(book, supply, place)
  }

  claim every place in result.unseated { place < book.size }
  claim is_in_order(result.unseated)
  claim seat_parts_by_month(company) returns _

  (monthly_seats, waiting) = (seat_parts_by_month(company), company.book.waiting())
  var queue =
    waiting.map(it => Batch { parts: parts_per_seat, free: it.free, expires_on: it.expires_on })
  var backlog = List<Int>(), seats = 0
  for week in company.week..closing_week + 1 {
    invariant queue.size >= waiting.size
    invariant every i, voucher in waiting {
      queue[i].free == voucher.free
        and queue[i].expires_on == voucher.expires_on
        and (voucher.is_good_from(company.week) or queue[i].parts == parts_per_seat)
    }

    invariant every i in 0..waiting.size {
      queue[i].parts == unseated_parts(waiting, supply, week, i)
    }

    prove every i in 0..waiting.size {
      parts_wanted(queue[..i], week) == wanted_ahead(waiting, supply, week, i)
    } by {
      queue_wants_as_the_book_does(waiting, queue, supply, week, i)
    }

    weekend_seats = monthly_seats[Int(month_of(week))]
    if week <= company.offer.expiry(company.week) { seats += weekend_seats }
    serve(edit queue, week, weekend_seats)

    // Those who are yet to buy are taken to be free on any weekend.
    queue.push(Batch {
      parts: to_parts(company.expected_sales(week)),
      free: Weekend.all,
      expires_on: company.offer.expiry(week),
    })

    backlog.push(to_whole(queue.sum(it => if it.expires_on > week { it.parts } else { 0 })))
  }

  proof stranded_stay_whole(waiting, queue[..waiting.size], company.week)
  prove every place in 0..book.size {
    if book[place].is_waiting() {
      falls_short(book, supply, place)
        == (queue[book[..place].count(it => it.is_waiting())].parts > 0)
    }
  } by {
    shortfall.only_the_waiting_count(book, supply, closing_week + 1, place)
  }

  // Every voucher has expired by now, so all that hasn't flown is refunded.
  Estimate {
    backlog,
    seats: to_whole(seats),
    at_risk: to_whole(queue[..waiting.size].sum(it => it.parts)),
    unseated: places_left_over(company.book.vouchers, queue[..waiting.size]),
    stranded: waiting.count(it => not it.has_weekend_left(company.week)),
    at_risk_later: to_whole(queue[waiting.size..].sum(it => it.parts)),
  }
}

fn serve(edit queue: [Batch], week: Week, seat_parts: Size) {
  claim every i, before in old queue {
    queue[i] == Batch { ..before, parts: queue[i].parts }
      and (before.can_come(week) or queue[i].parts == before.parts)
  }

  claim every i, before in old queue {
    if before.can_come(week) {
      queue[i].parts
        == max(0, before.parts - max(0, seat_parts - parts_wanted((old queue)[..i], week)))
    }
  }

  var left = seat_parts
  for at, edit batch in queue {
    invariant left == max(0, seat_parts - parts_wanted((old queue)[..at], week))

    if left == 0 { break }
    if batch.parts == 0 or not batch.can_come(week) { continue }
    taken = min(batch.parts, left)
    batch.parts -= taken
    left -= taken
  }
}

spec fn parts_wanted(queue: [Batch], week: Week) -> Int {
  queue.sum(it => if it.can_come(week) { it.parts } else { 0 })
}

proof fn queue_wants_as_the_book_does(
  waiting: [Voucher],
  queue: [Batch],
  supply: Supply,
  week: Week,
  place: Size,
) {
  require place <= waiting.size <= queue.size
  require every i, voucher in waiting {
    voucher.is_waiting()
      and (queue[i].free, queue[i].expires_on) == (voucher.free, voucher.expires_on)
      and queue[i].parts == unseated_parts(waiting, supply, week, i)
  }

  claim parts_wanted(queue[..place], week) == wanted_ahead(waiting, supply, week, place)

  if place > 0 {
    queue_wants_as_the_book_does(waiting, queue, supply, week, place - 1)
  }
}

// `queue` has a batch for each of the book's waiting vouchers.
fn places_left_over(book: [Voucher], queue: [Batch]) -> List<Size> {
  claim every place in 0..book.size {
    in_queue = book[..place].count(it => it.is_waiting())
    result.has(place)
      == (book[place].is_waiting() and in_queue < queue.size and queue[in_queue].parts > 0)
  }

  claim every place in result { place < book.size }
  claim is_in_order(result)

  var places = List<Size>(), in_queue = 0
  for place, voucher in book {
    invariant in_queue == book[..place].count(it => it.is_waiting())

    if not voucher.is_waiting() { continue }
    if queue[in_queue].parts > 0 { places.push(place) }
    in_queue += 1
  }

  places
}

// Each passenger who could never be served still counts for one in what's left of the queue.
proof fn stranded_stay_whole(waiting: [Voucher], queue: [Batch], week: Week) {
  require queue.size == waiting.size
  require every i, voucher in waiting {
    voucher.is_good_from(week) or queue[i].parts == parts_per_seat
  }

  claim queue.sum(it => it.parts) >= parts_per_seat * waiting.count(it => not it.is_good_from(week))

  if waiting.size > 0 { stranded_stay_whole(waiting[1..], queue[1..], week) }
}

fn to_parts(count: F64) -> Size { rounded(count * F64(parts_per_seat)) }

fn to_whole(parts: Int) -> Int { (parts + parts_per_seat / 2) / parts_per_seat }

pub fn rounded(count: F64) -> Int {
  count.round().to_int() else panic("a count is a small number")
}
