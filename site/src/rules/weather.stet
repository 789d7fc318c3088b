// A seed fixes every morning's weather before the game begins, so no choice can change it.
import random { Rng }
import ./dates { Day, Month, Week, closing_week, month_of }

pub const strongest_wind = 30

pub type Knots = Int where 0 <= it <= strongest_wind
pub type Celsius = Int where -10 <= it <= 35

pub data Morning { week: Week, day: Day, wind: Knots, temperature: Celsius, is_wet: Bool }

pub table Spell | title: Str | least_wind: Int | most_wind: Int | rain_percent: Int {
  settled       | "Settled"  | 1               | 7              | 0
  breezy        | "Breezy"   | 5               | 14             | 10
  wet           | "Wet"      | 7               | 20             | 85
}

// `rumor` is what the forecast says while this weekend is still some way off.
pub data Weather { spell: Spell, rumor: Spell, mornings: List<Morning> }

pub data Climate { temperature: Celsius, settled_percent: Int, wet_percent: Int, extra_wind: Int }

pub fn Climate.percent_of(self, spell: Spell) -> Int {
  match spell {
    :settled => @settled_percent
    :breezy => 100 - @settled_percent - @wet_percent
    :wet => @wet_percent
  }
}

pub fn climate(month: Month) -> Climate {
  (temperature, settled_percent, wet_percent, extra_wind) = match month {
    :january => (1, 15, 50, 3)
    :february => (2, 20, 45, 3)
    :march => (5, 30, 35, 2)
    :april => (9, 45, 28, 1)
    :may => (13, 55, 20, 0)
    :june => (18, 60, 18, 0)
    :july => (21, 62, 18, 0)
    :august => (20, 60, 20, 0)
    :september => (15, 52, 24, 0)
    :october => (10, 38, 32, 1)
    :november => (5, 20, 48, 2)
    :december => (2, 15, 50, 3)
  }

  Climate { temperature, settled_percent, wet_percent, extra_wind }
}

// How often a spell carries on into the next weekend, and how often a rumor is better than a guess.
const lingering_chance = 0.35
const informed_chance = 0.6

// These are that week's Saturday and Sunday, in that order.
pub spec fn is_weekend(mornings: [Morning], week: Int) -> Bool {
  mornings.size == 2
    and (mornings[0].week == week and mornings[0].day is :saturday)
    and (mornings[1].week == week and mornings[1].day is :sunday)
}

// Returns the weather of every week up to closing, indexed by week.
pub fn almanac(seed: Int) -> List<Weather> {
  claim result.size == closing_week + 1
  claim every week in 0..result.size { is_weekend(result[week].mornings, week) }

  var rng = random.new(seed), spell = Spell.settled, weeks = List<Weather>()
  for week in 0..=closing_week {
    invariant weeks.size == week

    usual = climate(month_of(week))
    if not rng.chance(lingering_chance) { spell = draw_spell(edit rng, usual) }
    rumor = if rng.chance(informed_chance) { spell } else { draw_spell(edit rng, usual) }
    mornings = Day.all.map(day => draw_morning(edit rng, week, day, spell))
    prove is_weekend(mornings, week)
    weeks.push(Weather { spell, rumor, mornings })
  }

  weeks[dates.opening_week] = opening_weather()
  weeks
}

// Every game opens with a fine weekend, so that a new player sees the cow fly.
fn opening_weather() -> Weather {
  week = dates.opening_week
  saturday = Morning { week, day: :saturday, wind: 3, temperature: 7, is_wet: false }
  sunday = Morning { week, day: :sunday, wind: 6, temperature: 13, is_wet: false }
  Weather { spell: :settled, rumor: :settled, mornings: [saturday, sunday] }
}

fn draw_spell(edit rng: Rng, usual: Climate) -> Spell {
  roll = rng.below(100)
  if roll < usual.settled_percent { return :settled }
  if roll < usual.settled_percent + usual.wet_percent { :wet } else { :breezy }
}

fn draw_morning(edit rng: Rng, week: Week, day: Day, spell: Spell) -> Morning {
  claim result.week == week and result.day == day

  usual = climate(month_of(week))
  Morning {
    week,
    day,
    wind: rng.between(spell.least_wind, spell.most_wind) + usual.extra_wind,
    temperature: usual.temperature + rng.between(-4, 4),
    is_wet: rng.below(100) < spell.rain_percent,
  }
}

pub data Forecast { key week: Week, spell: Spell, is_certain: Bool }

// Covers up to four weekends, beginning with `from`. Only the first is certain.
pub fn forecast(weeks: [Weather], from: Week) -> List<Forecast> {
  var coming = List<Forecast>()
  for week in from..min(from + 4, weeks.size) {
    is_certain = week == from
    spell = if is_certain { weeks[week].spell } else { weeks[week].rumor }
    coming.push(Forecast { week, spell, is_certain })
  }

  coming
}
