import ./balloons { Launch }
import ./dates { Week, Weekend, closing_week, weekend_of, weeks_per_month }

pub const apology_per_week = 3
pub const extension_weeks = 12
pub const buy_back_premium = 100

pub type Weight = Int where 40 <= it <= 130

// A voucher has a single status, so it can't be two of these at once. The last two are the ways of
// being refunded, and a buy-back comes before its week's flights.
pub type Status = waiting | flown(Launch) | expired(Week) | bought_back(Week)

// `free` has the weekends of each month on which the passenger can come. `expires_on` is the last
// week in which they can fly.
pub data Voucher {
  weight: Weight,
  free: List<Weekend>,
  price: Int,
  sold_on: Week,
  expires_on: Week,
  is_extended: Bool = false,
  status: Status = :waiting,
}

pub fn Voucher.is_waiting(self) -> Bool { @status is :waiting }

pub fn Voucher.is_flown(self) -> Bool { @status is :flown(_) }

pub fn Voucher.is_refunded(self) -> Bool { @status is :expired(_) | :bought_back(_) }

// An expired voucher is paid back in full, with an apology for each week of waiting.
pub spec fn Voucher.due_back(self) -> Int { @price + 3 * (@expires_on - @sold_on) }

pub fn Voucher.refund(self) -> Int {
  claim result == @due_back()

  @price + apology_per_week * (@expires_on - @sold_on)
}

// A buy-back pays the apology up to the coming weekend, which is in `week`, and a premium.
pub spec fn Voucher.due_if_bought_back(self, week: Week) -> Int {
  @price + 3 * (week - @sold_on) + 100
}

pub fn Voucher.buy_back_cost(self, week: Week) -> Int {
  claim result == @due_if_bought_back(week)

  @price + apology_per_week * (week - @sold_on) + buy_back_premium
}

// A voucher is good from the weekend after its sale, on the weekends that its holder has free.
pub spec fn Voucher.is_good_in(self, week: Week) -> Bool {
  @sold_on < week <= @expires_on and @free.has(weekend_of(week))
}

// The holder is free on some weekend from `week` on, after the sale and by the expiry.
pub spec fn Voucher.is_good_from(self, week: Week) -> Bool {
  any later in week..=@expires_on { @is_good_in(later) }
}

// How a voucher may stand as `week` begins: waiting and still in date, flown when it was good,
// refunded in the very week that it expired, or bought back before it was due soon.
pub spec fn Voucher.is_up_to_date(self, week: Int) -> Bool {
  @sold_on < week and @expires_on <= closing_week and match @status {
    :waiting => week <= @expires_on
    :flown(launch) => launch.morning.week < week and @is_good_in(launch.morning.week)
    :expired(when) => when < week and when == @expires_on
    :bought_back(when) => when <= week and when + 4 <= @expires_on
  }
}

pub fn Voucher.is_available(self, week: Week) -> Bool {
  claim result == (@status is :waiting and @is_good_in(week))

  if not @is_waiting() or week <= @sold_on or week > @expires_on { return false }
  @free.has(weekend_of(week))
}

pub fn Voucher.has_weekend_left(self, week: Week) -> Bool {
  claim result == @is_good_from(week)

  for later in week..=@expires_on {
    if later > @sold_on and @free.has(weekend_of(later)) { return true }
  }

  false
}

// It's waiting, and expires by the fourth weekend from `week` on.
pub fn Voucher.is_due_soon(self, week: Week) -> Bool {
  claim result == (@status is :waiting and @expires_on <= week + 3)

  @is_waiting() and @expires_on < week + weeks_per_month
}

pub fn Voucher.extended(self) -> Voucher {
  claim result
    == Voucher { ..self, expires_on: min(@expires_on + 12, closing_week), is_extended: true }

  expires_on = min(@expires_on + extension_weeks, closing_week)
  Voucher { ..copy self, expires_on, is_extended: true }
}

pub fn Voucher.can_be_extended(self, week: Week) -> Bool {
  spec gains_a_weekend = any later in @expires_on + 1..=min(@expires_on + 12, closing_week) {
    later > @sold_on and @free.has(weekend_of(later))
  }

  claim result == (@is_due_soon(week) and not @is_extended and gains_a_weekend)

  @is_due_soon(week) and not @is_extended and @extended().has_weekend_left(@expires_on + 1)
}
