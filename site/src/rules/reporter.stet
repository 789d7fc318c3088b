// The local paper's reporter holds no voucher, and so only gets the lift that's left over.
import ./balloons { Balloon }
import ./dates { Day }
import ./flights { FlightLog }
import ./vouchers { Voucher }

pub const reporter_weight = 70

// The basket that the reporter was in, on some weekend.
pub data Ride { day: Day, balloon: Balloon }

// The first basket that went up with room for the reporter, once its passengers were seated.
pub fn find_ride(logs: [FlightLog], book: [Voucher]) -> Ride? {
  for log in logs {
    for outing in log.outings {
      spare = outing.balloon.lift(log.morning.temperature) - outing.passenger_weight(book)
      if outing.outcome is :flew and reporter_weight <= spare {
        return Ride { day: log.morning.day, balloon: outing.balloon }
      }
    }
  }

  none
}
