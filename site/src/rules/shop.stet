// How many vouchers sell, and who they're for.
import random { Rng }
import ./balloons { Balloon }
import ./dates { Month, Week, Weekend, closing_week, month_of, weeks_per_month }
import ./vouchers { Voucher }

pub const lowest_price = 100
pub const highest_price = 360

// Nobody at all would pay this much.
const absurd_price = 380.0

pub type Price = Int where lowest_price <= it <= highest_price

// A long date sells better, but its holder is in no hurry and keeps fewer weekends free.
pub table Validity | months: Size | draw: F64 | free_weekends: Size {
  season           | 3            | 0.75      | 4
  half_year        | 6            | 0.9       | 3
  year             | 12           | 1.0       | 2
  year_and_half    | 18           | 1.1       | 1
}

pub data Offer { price: Price = 200, validity: Validity = :year, is_on_sale: Bool = true }

pub data Season { draw: F64, occasion: Text? = none }

pub table season(month: Month) -> Season {
  :january  => Season { draw: 0.5 }
  :february => Season { draw: 1.3, occasion: "Valentine's Day" }
  :march    => Season { draw: 1.2, occasion: "Mother's Day" }
  :june     => Season { draw: 1.2, occasion: "Father's Day" }
  :november => Season { draw: 1.5, occasion: "Christmas" }
  :december => Season { draw: 2.8, occasion: "Christmas" }
  else      => Season { draw: 0.9 }
}

// The number of buyers that a week brings on average.
pub fn demand(offer: Offer, herd: [Balloon], rating: F64, week: Week) -> F64 {
  if not offer.is_on_sale { return 0.0 }
  fame = 1.5 + F64(herd.sum(it => it.appeal))
  value = (absurd_price - F64(offer.price)) / 180.0
  trust = (rating + 1.0) / 5.0
  fame * value * trust * offer.validity.draw * season(month_of(week)).draw
}

// Luck moves a week's sales by up to a fifth either way.
pub fn draw_sales(edit rng: Rng, expected: F64) -> Int {
  claim if expected == 0.0 { result == 0 }

  if expected == 0.0 { return 0 }
  (expected * (0.8 + 0.4 * rng.float()) + rng.float()).floor().to_int()
    else panic("demand is a small number")
}

// No voucher outlives the company.
pub fn Offer.expiry(self, sold_on: Week) -> Week {
  min(sold_on + @validity.months * weeks_per_month, closing_week)
}

// The share of a week's buyers who aren't busy on every weekend that their voucher would cover.
pub fn Offer.share_who_can_come(self, week: Week) -> F64 {
  busy_weekends = weeks_per_month - @validity.free_weekends
  var always_busy = 1.0
  for earlier in 0..min(@expiry(week) - week, weeks_per_month) {
    always_busy *= F64(busy_weekends - earlier) / F64(weeks_per_month - earlier)
  }

  1.0 - always_busy
}

// The voucher was sold in this week, on this offer's terms, to someone who's sometimes free.
pub spec fn Offer.is_source_of(self, voucher: Voucher, week: Week) -> Bool {
  voucher.status is :waiting
    and not voucher.is_extended
    and voucher.price == @price
    and voucher.sold_on == week
    and voucher.expires_on == min(week + 4 * @validity.months, closing_week)
    and not voucher.free.is_empty()
}

// The shop only has to turn anyone away with under a month to go.
pub proof fn a_month_has_a_weekend_to_fly(offer: Offer, voucher: Voucher, week: Week) {
  require offer.is_source_of(voucher, week), week + 4 <= closing_week
  claim any later in week + 1..=week + 4 { voucher.is_good_in(later) }

  weeks_between = (Int(voucher.free[0]) + 3 - week % 4) % 4
  prove voucher.is_good_in(week + 1 + weeks_between)
}

pub fn draw_voucher(edit rng: Rng, offer: Offer, week: Week) -> Voucher {
  claim offer.is_source_of(result, week)

  free = rng.sample(Weekend.all, offer.validity.free_weekends)
  Voucher {
    weight: 45 + rng.between(0, 30) + rng.between(0, 40),
    free: Weekend.all.filter(it => free.has(it)),
    price: offer.price,
    sold_on: week,
    expires_on: offer.expiry(week),
  }
}
