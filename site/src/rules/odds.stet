// The odds of flying weather in each month, and the seats that they make likely.
import ./balloons { Balloon }
import ./dates { Month }
import ./game { Game }
import ./rounding { rounded }
import ./weather { Celsius, Spell, climate }

const average_weight = 80.0

// A full basket usually has about this much lift that nobody is light enough to use.
const wasted_lift = 25.0

// A weekend's likely seats are always a whole number of these parts. So they add up without a
// float's error, and equal shares really tie.
//
// It's the product of all that `seats_a_weekend` divides by:
// - 10,000, for a spell's percentage of the month times its percentage of dry mornings.
// - 70, which is a multiple of the count of wind speeds in each spell: 7, 10 and 14.
// - 80, which is `average_weight`.
//
// So it can go wrong if a spell's count of wind speeds stops dividing 70, if the weather's chances
// get finer than whole percentages, if `average_weight` changes, or if a lift stops being whole
// kilograms. A test in odds.tests checks that the seats are still whole parts.
pub const parts_per_seat = 10_000 * 70 * 80

pub fn seats_in(balloon: Balloon, temperature: Celsius) -> F64 {
  (F64(balloon.lift(temperature)) - wasted_lift) / average_weight
}

// The chance that a morning in this month is dry, and has just this wind.
fn chance_of(wind: Int, month: Month) -> F64 {
  usual = climate(month)
  var chance = 0.0
  for spell in Spell.all {
    if not (spell.least_wind <= wind - usual.extra_wind <= spell.most_wind) { continue }
    dry_chance = F64(usual.percent_of(spell) * (100 - spell.rain_percent)) / 10_000.0
    chance += dry_chance / F64(spell.most_wind - spell.least_wind + 1)
  }

  chance
}

pub fn chance_of_flying(balloon: Balloon, month: Month) -> F64 {
  var chance = 0.0
  for wind in 0..=balloon.wind_limit { chance += chance_of(wind, month) }
  chance
}

pub fn seats_a_weekend(herd: [Balloon], pilots: Size, month: Month) -> F64 {
  var seats = 0.0
  for wind in 0..=weather.strongest_wind {
    var flying = herd.filter(it => wind <= it.wind_limit)
    flying.truncate(pilots)
    seats += chance_of(wind, month) * flying.sum(it => seats_in(it, climate(month).temperature))
  }

  2.0 * seats
}

// The seats on a weekend of each month, with today's herd and pilots.
pub fn seat_parts_by_month(company: Game) -> List<Size> {
  Month.all.map(month => to_parts(seats_a_weekend(company.herd, company.pilots, month)))
}

pub fn to_parts(count: F64) -> Size { rounded(count * F64(parts_per_seat)) }

pub fn to_whole(parts: Int) -> Int { (parts + parts_per_seat / 2) / parts_per_seat }
