// Plays whole games, and checks every flight and every week against slow models of the rules.
import random
import ./balloons { Balloon }
import ./game { Game }
import ./reporter { Ride }
import ./shop { Offer, Validity }
import ./vouchers { Voucher }
import ./weather { Morning, almanac }

// The dates keep changing, so that vouchers expire out of the order in which they were sold.
fn prepare_weekend(edit company: Game, has_remedies: Bool) {
  company.play(:set_offer(Offer { validity: Validity.all[company.week % 4] }))
  for balloon in Balloon.all {
    if company.cash > balloon.price + 9000 { company.play(:buy(balloon)) }
  }

  if company.week % 5 == 0 { company.play(:hire) }
  if has_remedies and company.week % 7 == 0 { company.play(:extend) }
  if has_remedies and company.week % 17 == 0 { company.play(:buy_back) }
}

fn busy_game(seed: Int, has_remedies: Bool) -> Game {
  var company = Game(seed)
  while company.stage is :trading {
    prepare_weekend(edit company, has_remedies)
    company.play(:fly)
  }

  company
}

fn could_come(voucher: Voucher, week: Int) -> Bool {
  if voucher.status is :bought_back(when) and when <= week { return false }
  voucher.sold_on < week <= voucher.expires_on and voucher.free.any(it => Int(it) == week % 4)
}

fn can_come_by_closing(voucher: Voucher) -> Bool {
  List.filled_by(136, week => week).any(week => could_come(voucher, week))
}

// Seats one passenger at a time, by searching all the unflown for the longest wait that fits.
fn fill_slowly(
  edit unflown: List<Size>,
  sold: [Voucher],
  balloon: Balloon,
  morning: Morning,
) -> List<Size> {
  var room: Int = balloon.lift(morning.temperature), seated = List<Size>()
  loop {
    fitting = unflown.filter(it => could_come(sold[it], morning.week) and sold[it].weight <= room)
    next = fitting.min_by(it => (sold[it].sold_on, it)) else return seated
    room -= sold[next].weight
    seated.push(next)
    unflown.retain(it => it != next)
  }
}

test "every flight of a whole game had the right weather and the right passengers" {
  set_time_limit(120s)
  (seed, has_remedies) = each((2, false), (3, false), (2, true))
  company = busy_game(seed, has_remedies)
  (sold, weeks) = (company.book.vouchers, almanac(seed))
  expect company.book.tally().flown > 1000 and company.book.tally().refunded > 0

  var unflown: List<Size> = List.filled_by(sold.size, it => it)
  for report in company.history {
    expect report.logs.map(it => it.morning) == weeks[report.week].mornings
    for log in report.logs {
      for outing in log.outings.filter(it => it.outcome is :flew | :no_passengers) {
        expect log.morning.wind <= outing.balloon.wind_limit
        expect outing.passengers == fill_slowly(edit unflown, sold, outing.balloon, log.morning)
      }
    }
  }

  expired = unflown.filter(it => not (has_remedies and sold[it].status is :bought_back(_)))
  expect expired.all(it => sold[it].status == :expired(sold[it].expires_on))
  expect (expired != unflown) == has_remedies
  expect sold.any(it => it.is_extended and it.is_flown()) == has_remedies
}

// A flight loses a star for a plain balloon, and one for a wait of over 24 weeks.
fn stars_given(was: Voucher, now: Voucher, week: Int) -> Int? {
  if was.status is not :waiting { return none }
  waited = week - was.sold_on
  match now.status {
    :waiting => if waited is 24 | 48 | 72 { 2 } else { none }
    :expired(_) => 1
    :bought_back(_) => none
    :flown(launch) => 5 - [launch.balloon.kind == "Plain balloon", waited > 24].count(it => it)
  }
}

test "every week of a whole game sells what its rating earns, and is rated by its passengers" {
  (seed, has_remedies) = each((2, false), (3, false), (2, true))
  var company = Game(seed)
  while company.stage is :trading {
    prepare_weekend(edit company, has_remedies)
    before = copy company
    company.play(:fly)
    report = company.report(before.week) else panic("the week was played")

    usual = shop.demand(before.offer, before.herd, before.rating, before.week)
    var rng = random.stream(before.seed, before.week)
    buyers = shop.draw_sales(edit rng, usual)
    expect 0.8 * usual - 1.0 < F64(buyers) < 1.2 * usual + 1.0

    var sold = List<Voucher>()
    for _ in 0..buyers {
      wanted = shop.draw_voucher(edit rng, before.offer, before.week)
      if can_come_by_closing(wanted) { sold.push(wanted) }
    }

    expect company.book.vouchers[before.book.vouchers.size..] == sold and report.sold == sold.size

    expect report.cash_flow() == company.cash - before.cash

    var stars = List<Int>()
    for place, was in before.book.vouchers {
      if stars_given(was, company.book.vouchers[place], before.week) is some(given) {
        stars.push(given)
      }
    }

    expect report.reviews.map(it => it.stars) == stars
    expect company.rating == (160.0 * before.rating + F64(stars.sum())) / F64(160 + stars.size)
  }

  expect company.history.any(it => it.sold > 130)
}

// Weighs each basket by the vouchers that are marked as flown in it, and never reads a log.
fn find_ride_slowly(company: Game, week: Int) -> Ride? {
  for morning in company.almanac[week].mornings {
    for balloon in Balloon.all {
      aboard = company.book.vouchers.filter(it => {
        it.status is :flown(launch) and (launch.morning, launch.balloon) == (morning, balloon)
      })

      if not aboard.is_empty()
          and aboard.sum(it => it.weight) + 70 <= balloon.lift(morning.temperature) {
        return Ride { day: morning.day, balloon }
      }
    }
  }

  none
}

test "a whole game that keeps inviting the reporter gets just the rides and stories that it's due" {
  set_time_limit(120s)
  (seed, interval) = each((1, 1), (2, 9), (3, 23))
  var company = Game(seed), is_standing = false, last_year = 0, rides = 0
  while company.stage is :trading {
    prepare_weekend(edit company, false)
    (week, year, rating) = (company.week, company.week / 48 + 1, company.rating)
    expect company.allows(:invite_reporter) == (not is_standing and year > last_year)
    if week % interval == 0 {
      company.play(:invite_reporter)
      if not is_standing and year > last_year {
        is_standing = true
        last_year = year
      }
    }

    before = copy company.book.vouchers
    company.play(:fly)
    ride = if is_standing { find_ride_slowly(company, week) } else { none }
    expect company.report(week)?.reporter_ride == ride

    var stars = List<Int>()
    for place, was in before {
      if stars_given(was, company.book.vouchers[place], week) is some(given) { stars.push(given) }
    }

    if ride is not none {
      stars += List.filled(40, 5)
      is_standing = false
      rides += 1
    }

    expect company.rating == (160.0 * rating + F64(stars.sum())) / F64(160 + stars.size)
  }

  expect rides > 0
}
