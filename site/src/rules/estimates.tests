import ./dates { Month }
import ./game { with_book }
import ./moves { Stretches, moves_of, played }
import ./odds { seats_a_weekend }
import ./shop { Offer, Validity }

test "the opening estimate gives away nothing about the weather to come" (seed: Int) {
  // The seed also draws the first passengers' free weekends, which are no secret.
  expect estimate_for(with_book(Game(seed), Game(1).book)) == estimate_for(Game(1))
}

test "with no pilot there are no seats, and everyone who's waiting is at risk" {
  var company = Game(1)
  expect estimate_for(company).at_risk == 0
  company.play(:dismiss)
  company.play(:set_offer(Offer { is_on_sale: false }))
  estimate = estimate_for(company)
  expect (estimate.seats, estimate.at_risk, estimate.backlog.size) == (0, 16, 124)
  expect estimate.backlog[43..49] == [16, 12, 8, 4, 0, 0]
}

test "over many years, a busy cow flies about as many as the estimate said" {
  var flown = 0
  for seed in 0..20 {
    var company = Game(seed)
    company.play(:set_offer(Offer { price: 120 }))
    for _ in 0..=48 { company.play(:fly) }
    flown += company.book.tally().flown
  }

  expect 0.9 < F64(flown) / F64(20 * estimate_for(Game(0)).seats) < 1.1
}

test "one cow can't keep up with sales at £200, but can at £340" {
  var company = Game(1)
  expect estimate_for(company).at_risk_later > 500
  company.play(:set_offer(Offer { price: 340 }))
  expect estimate_for(company).at_risk_later == 0
}

// A voucher, or a week's future sales. They can come in `weeks`, and count until `expires_on`.
data Party { size: F64, weeks: List<Int>, sold_on: Int, expires_on: Int }

fn weeks_between(first: Int, last: Int) -> List<Int> {
  List.filled_by(136, week => week).filter(week => first <= week <= last)
}

fn parties(company: Game) -> List<Party> {
  waiting = company.book.waiting().map(it => {
    weeks = weeks_between(company.week, it.expires_on)
      .filter(week => it.free.any(weekend => Int(weekend) == week % 4))
    Party { size: 1.0, weeks, sold_on: it.sold_on, expires_on: it.expires_on }
  })

  waiting + weeks_between(company.week, 135).map(sold_on => {
    expires_on = min(sold_on + 4 * company.offer.validity.months, 135)
    weeks = weeks_between(sold_on + 1, expires_on)
    Party { size: company.expected_sales(sold_on), weeks, sold_on, expires_on }
  })
}

fn is_nearest(count: Int, exact: F64) -> Bool { (F64(count) - exact).abs() < 0.50001 }

// Goes by party and not by week. Each in turn books the earliest seats that suit it and are left.
fn expect_slow_estimate(company: Game) {
  usual = Month.all.map(month => seats_a_weekend(company.herd, company.pilots, month))
  var seats = List.filled_by(136, week => usual[week / 4 % 12]), backlog = List.filled(136, 0.0)
  var refunds = 0.0, later_refunds = 0.0, unseated = List<Size>()
  book = company.book.vouchers
  places = List.filled_by(book.size, it => it).filter(it => book[it].status is :waiting)
  for turn, party in parties(company) {
    var unflown = party.size
    for week in party.sold_on..=party.expires_on {
      booked = if party.weeks.has(week) { min(unflown, seats[week]) } else { 0.0 }
      seats[week] -= booked
      unflown -= booked
      if week < party.expires_on { backlog[week] += unflown }
    }

    if party.sold_on < company.week { refunds += unflown } else { later_refunds += unflown }

    // The estimate's smallest part is over 1e-8 of a seat, so anything less is a float's error.
    if turn < places.size and unflown > 1e-9 { unseated.push(places[turn]) }
  }

  estimate = estimate_for(company)
  expect is_nearest(estimate.at_risk, refunds) and is_nearest(estimate.at_risk_later, later_refunds)
  expect estimate.unseated == unseated
  expect estimate.backlog.size == 136 - company.week
  for i, count in estimate.backlog { expect is_nearest(count, backlog[company.week + i]) }
}

test "in any game, the estimate gives each weekend's seats to those who can come, in order" (
  stretches: Stretches,
) {
  expect_slow_estimate(played(moves_of(stretches)))
}

test "the estimate minds who can come in every week up to closing, on any terms" {
  var company = Game(1)
  company.play(:set_offer(Offer { price: 300, validity: each(Validity.all) }))
  while company.stage is :trading {
    expect_slow_estimate(company)
    company.play(:fly)
  }

  expect company.stage is :retired
}
