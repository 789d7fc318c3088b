// What average weather would bring if the player changed nothing. It never reads the almanac.
import ./balloons { Balloon }
import ./dates { Month, Week, closing_week, month_of }
import ./game { Game }
import ./weather { Celsius, Spell, climate }

const average_weight = 80.0

// A full basket usually has about this much lift that nobody is light enough to use.
const wasted_lift = 25.0

pub fn seats_in(balloon: Balloon, temperature: Celsius) -> F64 {
  (F64(balloon.lift(temperature)) - wasted_lift) / average_weight
}

// The chance that a morning in this month is dry, and has just this wind.
fn chance_of(wind: Int, month: Month) -> F64 {
  usual = climate(month)
  var chance = 0.0
  for spell in Spell.all {
    if not (spell.least_wind <= wind - usual.extra_wind <= spell.most_wind) { continue }
    dry_chance = F64(usual.percent_of(spell) * (100 - spell.rain_percent)) / 10_000.0
    chance += dry_chance / F64(spell.most_wind - spell.least_wind + 1)
  }

  chance
}

pub fn chance_of_flying(balloon: Balloon, month: Month) -> F64 {
  var chance = 0.0
  for wind in 0..=balloon.wind_limit { chance += chance_of(wind, month) }
  chance
}

pub fn seats_a_weekend(herd: [Balloon], pilots: Size, month: Month) -> F64 {
  var seats = 0.0
  for wind in 0..=weather.strongest_wind {
    var flying = herd.filter(it => wind <= it.wind_limit)
    flying.truncate(pilots)
    seats += chance_of(wind, month) * flying.sum(it => seats_in(it, climate(month).temperature))
  }

  2.0 * seats
}

// The seats on a weekend of each month, with today's herd and pilots.
pub fn seats_by_month(company: Game) -> List<F64> {
  Month.all.map(month => seats_a_weekend(company.herd, company.pilots, month))
}

pub data Outlook {
  // The passengers who'd be waiting after each week that's still to come.
  backlog: List<Int>,
  // The seats that there would be before a voucher that's sold this week expires.
  seats: Int,
  // How many of those who are waiting now would be refunded.
  at_risk: Int,
  // How many of those who are yet to buy would be refunded.
  at_risk_later: Int,
}

// Averages come in fractions, so a part of a batch may fly.
type Batch { count: F64, expires_on: Week, is_sold: Bool }

pub fn look_ahead(company: Game) -> Outlook {
  // No seat is counted on for someone who has no free weekend left.
  claim result.at_risk >= company.book.waiting().count(it => not it.is_good_from(company.week))

  monthly_seats = seats_by_month(company)
  var queue =
    company.book.waiting().map(it => Batch { count: 1.0, expires_on: it.expires_on, is_sold: true })
  var backlog = List<Int>(), seats = 0.0, at_risk = 0.0, at_risk_later = 0.0
  for week in company.week..=closing_week {
    weekend_seats = monthly_seats[Int(month_of(week))]
    if week <= company.offer.expiry(company.week) { seats += weekend_seats }
    serve(edit queue, weekend_seats)
    queue.push(Batch {
      count: company.expected_sales(week),
      expires_on: company.offer.expiry(week),
      is_sold: false,
    })

    for batch in queue.filter(it => it.expires_on <= week) {
      if batch.is_sold { at_risk += batch.count } else { at_risk_later += batch.count }
    }

    queue.retain(it => it.count > 0.0 and it.expires_on > week)
    backlog.push(rounded(queue.sum(it => it.count)))
  }

  Outlook {
    backlog,
    seats: rounded(seats),
    at_risk: rounded(at_risk),
    at_risk_later: rounded(at_risk_later),
  }
}

fn serve(edit queue: [Batch], seats: F64) {
  var left = seats
  for edit batch in queue {
    taken = min(batch.count, left)
    batch.count -= taken
    left -= taken
  }
}

pub fn rounded(count: F64) -> Int {
  count.round().to_int() else panic("a count is a small number")
}
