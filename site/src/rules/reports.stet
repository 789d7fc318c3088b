import ./balloons { Balloon }
import ./dates { Week }
import ./flights { FlightLog, Outing }
import ./ledger { paid_back_in, refunds_in }
import ./reporter { Ride, reporter_weight }
import ./reviews { Review }
import ./shop { Offer }
import ./vouchers { Voucher }
import ./weather { Morning }

// What happened in one week. `waiting` and `cash` are as they stood at its end. `refunded` and
// `refund_costs` are for the vouchers that expired, and `remedy_costs` was paid before the weekend.
pub data Report {
  key week: Week,
  herd: List<Balloon>,
  logs: List<FlightLog>,
  reporter_ride: Ride?,
  reviews: List<Review>,
  sold: Int,
  refunded: Int,
  waiting: Int,
  takings: Int,
  refund_costs: Int,
  running_costs: Int,
  remedy_costs: Int,
  cash: Int,
}

pub fn Report.flown(self) -> Int { @logs.sum(it => it.passenger_count()) }

pub fn Report.has_reporter_in(self, outing: Outing, morning: Morning) -> Bool {
  @reporter_ride == Ride { day: morning.day, balloon: outing.balloon }
}

// The weight of everyone in the basket, including the reporter.
pub fn Report.load(self, outing: Outing, morning: Morning, book: [Voucher]) -> Int {
  spec is_aboard =
    @reporter_ride is some(ride) and (ride.day, ride.balloon) == (morning.day, outing.balloon)
  claim result == outing.weight_seated(book) + if is_aboard { 70 } else { 0 }

  outing.passenger_weight(book)
    + if @has_reporter_in(outing, morning) { reporter_weight } else { 0 }
}

pub fn Report.cash_flow(self) -> Int { @takings - @refund_costs - @running_costs }

// The sales are the vouchers from place `first` on, each on the offer's terms and paid for.
pub spec fn Report.counts_sales(self, book: [Voucher], first: Size, offer: Offer) -> Bool {
  @sold == book.size - first
    and @takings == @sold * offer.price
    and every i in first..book.size { offer.is_source_of(book[i], @week) }
}

// Each voucher that the book marks as refunded in this week is counted once, and paid once.
pub spec fn Report.counts_refunds(self, book: [Voucher]) -> Bool {
  @refunded == refunds_in(book, @week) and @refund_costs == paid_back_in(book, @week)
}
